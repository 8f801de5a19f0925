// These tests run the real main on a simulated machine, where waiting takes no time.
import extra/tui
import server/scenarios { HostProcess, becomes_true, run_command, start_command, write_file }

fn screen(process: HostProcess) -> Text {
  var pane = tui.Pane.new(80, 24, 0)
  _ = pane.push(process.terminal_output().bytes)
  pane.frame(0).text()
}

fn shows(process: HostProcess, expected: Str) -> Bool {
  becomes_true(3s, () => screen(process).contains(expected))
}

fn start(arguments: Str) -> HostProcess { start_command(arguments, has_terminal: true) }

test "it waits for the file, and follows it as it grows" with scenarios {
  scenarios.run(main, autostart: false, () => {
    watcher = start("gauge.csv")
    expect shows(watcher, "Waiting for gauge.csv: no such file")
    write_file("gauge.csv", "part,bore\n1,10.5\n")
    expect shows(watcher, "latest 10.5") and not screen(watcher).contains("Waiting")
    write_file("gauge.csv", "part,bore\n1,10.5\n2,10.6\n")
    expect shows(watcher, "latest 10.6")
    watcher.type_text("q")
    expect watcher.wait_for_exit(1s) == 0
  })
}

test "Ctrl-C isn't a success" with scenarios {
  scenarios.run(main, autostart: false, () => {
    watcher = start("gauge.csv")
    expect shows(watcher, "gauge.csv")
    watcher.type_text("\x03")
    expect watcher.wait_for_exit(1s) == 130
  })
}

test "it says so if there's no terminal" with scenarios {
  scenarios.run(main, autostart: false, () => {
    outcome = run_command("gauge.csv")
    expect outcome.exit_code == 1 and outcome.stderr.contains("can't use the terminal")
  })
}
