// A clerk for tests that drive the keys and the screen together, with no terminal and no files.
import extra/term_ui as ui
import extra/tui { Key }
import ./app { App }
import ./desk { Desk }
import ./fixtures
import ./view

pub data Clerk { app: App = App {}, desk: Desk }

fn Clerk.press(edit self, key: Key) {
  request = @app.press(key, @desk) else return
  @app.saved(@desk.handle(request, Moment.epoch()))
}

pub fn Clerk.enter(edit self, typed: Str) {
  for char in typed.chars { @press(fixtures.key_for(char)) }
}

fn Clerk.drawn(self, size: (Int, Int)) -> Text {
  var session = ui.Session.new(size)
  frame = session.render((edit provider) => with ui.View = edit provider {
    view.show(@app, @desk, none, Moment.epoch() + 65m)
  })

  frame.text()
}

pub fn Clerk.screen(self, size: (Int, Int) = (80, 24)) -> Text {
  @drawn(size).words().list().join(" ")
}

// The words on the bottom row at 80x24, which lacks the first keys if they've wrapped.
pub fn Clerk.key_line(self) -> Text { @drawn((80, 24)).lines()[23].words().list().join(" ") }

// The words in one panel at 80x24, so that a sentence reads on where it wraps.
fn Clerk.panel(self, borders_before: Size) -> Text {
  var inside = ""
  for line in @drawn((80, 24)).lines() {
    if line.split_text("│").get(borders_before) is some(part) { inside.add(part) }
  }

  inside.words().list().join(" ")
}

pub fn Clerk.work(self) -> Text { @panel(1) }
pub fn Clerk.on_air(self) -> Text { @panel(3) }
