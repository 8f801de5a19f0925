// The state of the interface, and what the inspector can do to it. There are no ports here.
import ./follower { Update }
import ./plot { Window }
import ./production { Production }

pub type App {
  pub readonly file_name: Text,
  pub readonly production: Production,
  // Why the measurement file can't be read just now.
  pub file_trouble: Text? = none,
}

pub fn App.new(file_name: Str) -> App { App { file_name, production: Production.new() } }

pub fn App.receive(edit self, update: Update) {
  @file_trouble = none
  match update {
    :unchanged => {}
    :grown(added) => @production.feed(added)
    :replaced(contents) => {
      @production = Production.new()
      @production.feed(contents)
    }
  }
}

// The latest samples that fit in this many columns.
pub fn App.window(self, columns: Int) -> Window {
  end = @production.samples.size
  Window { first: max(end - columns / 2, 0), end, sample_width: 2 }
}
