// A model of where notes are shown, for parts that are numbered from 0 in each file.
import ../testing/bench { Bench }
import ../testing/keystrokes { to_sample }

type Cause = burr | chip | withdrawn

type Step =
  | add_part(is_large: Bool)
  | keep_first(u8)
  | change_part(u8)
  | note(part: u8, Cause, added_while_typing: Bool?)
  | start_again

type Steps = List<Step> where it.size <= 16

// What a note remembers, as whether each of some parts was large.
data Memory { part: Int, remembered: List<(Int, Bool)>, text: Text }

type Batch { parts: List<Bool>, notes: List<Memory> = [] }

fn Batch.line(self, part: Int) -> Text { "{part},{if @parts[part] { 11 } else { 10 }}\n" }

fn Batch.contents(self) -> Text {
  "part,bore\n" + List.filled_by(@parts.size, part => @line(part)).join("")
}

fn Batch.shown_on(self, part: Int) -> Memory? {
  fitting = @notes.filter(note => {
    note.part == part and note.remembered.all(((at, is_large)) => @parts.get(at) == is_large)
  })

  fitting.max_by(note => note.remembered.size)
}

fn Batch.add_part(edit self, edit bench: Bench, is_large: Bool) {
  @parts.push(is_large)
  bench.append(@line(@parts.size - 1))
}

fn Batch.write(edit self, edit bench: Bench, part: Int, text: Str, added: Bool?) {
  shown = @shown_on(part)
  _ = bench.press("{to_sample(part + 1)}\r\x15{text}")
  if added is some(is_large) { @add_part(edit bench, is_large) }
  _ = bench.press("\r")

  all = List.filled_by(@parts.size, at => (Int(at), @parts[at]))
  remembered = shown?.remembered else all[max(part - 5, 0)..].first_items(6)
  var note = Memory { part, remembered, text }
  if shown is none and text.is_empty() { return }
  if @notes.find_where(other => other.part == part and other.remembered == remembered) is some(at) {
    earlier = @notes.remove(at).text
    if shown is none and earlier != text { note.text = "{earlier} / {text}" }
  }

  if not text.is_empty() { @notes.push(note) }
}

test "numbered parts show the notes of a plain model" (count: u8, steps: Steps) {
  var batch = Batch { parts: List.filled(count % 8 + 1, false) }
  var bench = Bench.new(batch.contents(), (80, 12))
  for part in 0..batch.parts.size by 2 { batch.write(edit bench, part, "early", none) }
  for step in steps {
    size = batch.parts.size
    match step {
      :add_part(is_large) => batch.add_part(edit bench, is_large)
      :keep_first(kept) => batch.parts.truncate(kept % size + 1)
      :change_part(part) => batch.parts[part % size] = not batch.parts[part % size]
      :note(part, :withdrawn, added) => batch.write(edit bench, part % size, "", added)
      :note(part, cause, added) => batch.write(edit bench, part % size, cause.name, added)
      :start_again => bench.restart(batch.contents())
    }

    if step is :keep_first(_) | :change_part(_) { bench.replace_file(batch.contents()) }
    shown = List.filled_by(batch.parts.size, part => batch.shown_on(part)?.text)
    for part, text in shown { expect bench.app.note_at(part) == text }
    loose = batch.notes.size - shown.count(text => text is not none)
    expect bench.press("").contains(" {loose.with_noun("note", "notes")} elsewhere") == (loose > 0)
  }
}
