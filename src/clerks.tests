// A clerk for tests that drive the keys and the screen together, with no terminal and no files.
import json
import extra/term_ui as ui
import extra/tui { Key }
import ./app { App }
import ./desk { Desk }
import ./district { District }
import ./fixtures
import ./results { Results }
import ./view

pub data Clerk { app: App = App {}, desk: Desk }

pub fn Clerk.press(edit self, key: Key) {
  request = @app.press(key, @desk) else return
  @app.saved(@desk.handle(request, Moment.epoch()))
}

pub fn Clerk.enter(edit self, keys: Str) {
  for char in keys.chars { @press(fixtures.key_for(char)) }
}

// A clerk who has begun a night, and typed these keys.
pub fn after(keys: Str, district: District = fixtures.sample()) -> Clerk {
  var clerk = Clerk { desk: Desk.new(district) }
  clerk.enter(keys)
  clerk
}

// Another clerk types these keys, and this one's desk catches up.
pub fn meanwhile(edit clerk: Clerk, keys: Str) {
  var other = Clerk { desk: clerk.desk }
  other.enter(keys)
  clerk.desk = other.desk
}

pub fn restarted(clerk: Clerk) -> Clerk {
  var desk = Desk.new(clerk.desk.district)
  for entry in clerk.desk.history { desk.record(entry.event, entry.at) }
  Clerk { desk }
}

pub fn air(clerk: Clerk) -> List<Int> { clerk.desk.count.votes() }

pub fn results_file(clerk: Clerk) -> Text {
  results.file_text(clerk.desk.district, clerk.desk.count)
}

pub fn published(clerk: Clerk) -> Results { json.decode<Results>(results_file(clerk)) }

fn Clerk.drawn(self, size: (Int, Int)) -> Text {
  var session = ui.Session.new(size)
  frame = session.render((edit provider) => with ui.View = edit provider {
    view.show(@app, @desk, none, Moment.epoch() + 65m)
  })

  frame.text()
}

pub fn Clerk.screen(self, size: (Int, Int) = (80, 24)) -> Text {
  @drawn(size).words().list().join(" ")
}

// The words on the bottom row at 80x24, which lacks the first keys if they've wrapped.
pub fn Clerk.key_line(self) -> Text { @drawn((80, 24)).lines()[23].words().list().join(" ") }

// The words in one panel at 80x24, so that a sentence reads on where it wraps.
fn Clerk.panel(self, borders_before: Size) -> Text {
  var inside = ""
  for line in @drawn((80, 24)).lines() {
    if line.split_text("│").get(borders_before) is some(part) { inside.add(part) }
  }

  inside.words().list().join(" ")
}

pub fn Clerk.work(self) -> Text { @panel(1) }
pub fn Clerk.on_air(self) -> Text { @panel(3) }
