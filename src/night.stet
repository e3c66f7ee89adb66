// The folder that holds one election night, which any number of clerks may have open.
//
// The calls file is the record. The results file is saved after it, and is made again by any desk
// that finds it out of date, so a crash between the two loses nothing.
import io
import json { Json }
import ./calls { Call }
import ./desk { Desk, Entry, Request }
import ./district { District }
import ./results

const lock_wait = 5s

// Saved calls name candidates and callers by position, so they only make sense with this layout.
data Layout { candidates: List<Text> = [], codes: List<List<Text>> = [] }

data CallsFile { layout: Layout, history: List<Entry> }

CallsFile is Json { is_saved = true }

pub data Trouble { message: Text }

// A desk, with the files that it was made from and the results that it gives.
type Loaded { desk: Desk, district_json: List<u8>, calls_json: List<u8>, results_json: Text }
  claim @results_json == results.file_text(@desk.district, @desk.count)
  claim not @results_json.is_empty()  // `publish` reads a missing file as an empty one.

pub type Night {
  folder: Path,
  loaded: Frozen<Loaded>,
  // Why the results file may be out of date.
  pub readonly warning: Text? = none,
}
  // Whatever happens to the files, an open night never loses or rewrites a step that it has seen.
  claim every method { @loaded.desk.history.starts_with(old @loaded.desk.history) }

  // A form or a request that was made from it earlier still means the same caller and candidates.
  claim every method {
    @loaded.desk.district.is_laid_out_like(old @loaded.desk.district)
  }

// Begins a night with no calls, for the folder's district or else the sample one.
pub fn begin(folder: Path) {
  if has_file(folder, "results.json") and not has_file(folder, "calls.json") {
    fail Trouble {
      message: "that folder has results but no calls.json. Put it back, "
        + "or remove results.json to begin again from zero",
    }
  }

  {
    io.make_folders(folder)
    io.save_new(
      "{folder}/district.json",
      district.sample_json,
    ) catch io.Error { reason: :exists, .. } {}
    io.save_new("{folder}/calls.json", json.encode(CallsFile { layout: Layout {}, history: [] }))
  } catch e {
    if e.reason is :exists {
      fail Trouble { message: "that night has already begun, so leave out --new" }
    }

    fail trouble(e)
  }
}

pub fn Night.open(folder: Path) -> Night {
  if not has_file(folder, "calls.json") {
    fail Trouble { message: "that folder has no calls.json. To begin a night, add --new" }
  }

  (district_json, calls_json) =
    (read_from(folder, "district.json"), read_from(folder, "calls.json"))
  (described, history) = parse(district_json, calls_json)
  desk = replay(Desk.new(described), history)
  var night = Night { folder, loaded: Frozen.of(Loaded.new(desk, district_json, calls_json)) }
  night.refresh()
  night
}

pub fn Night.desk(self) -> read Desk { @loaded.desk }

// Picks up other clerks' calls, and mends the results file if it needs it.
pub fn Night.refresh(edit self) {
  {
    _lock = lock(@folder)
    @catch_up()
    @publish()
  } catch e {
    @warning = e.message
  }
}

// Carries out a request against every clerk's latest calls, and returns once it's saved. Fails with
// a Trouble.
pub fn Night.send(edit self, request: Request) -> Call {
  // The clerk is only told of a call once a history that has it has been saved to last.
  claim if succeeds {
    @loaded.desk.calls.get(result.number - 1) == result
      and any io.save(_, contents, durable) returned _ {
        durable and any saved: CallsFile {
          json.spells(contents, saved) and saved.history == @loaded.desk.history
        }
      }
  }

  claim if succeeds {
    any Desk.handle(_, asked, _) returned call { asked == request and call == result }
  }

  // Nothing is decided before the other clerks' calls are read, or published before it's saved.
  claim before Night.catch_up(_) { lock returned _ }
  claim before Desk.handle(_, _, _) { Night.catch_up returned _ }
  claim before Night.publish(_) { io.save returned _ }

  on_screen = @loaded
  _lock = lock(@folder)
  @catch_up()
  var desk = @loaded.desk
  call = desk.handle(request, Clock.now()) catch refusal {
    fail Trouble { message: refusal.message }
  }

  check_loss_was_shown(call, on_screen.desk, @loaded.desk)
  calls_json = json.encode(CallsFile { layout: layout_of(desk.district), history: desk.history })
  io.save("{@folder}/calls.json", calls_json) catch e { fail trouble(e) }
  @loaded = Frozen.of(Loaded.new(desk, @loaded.district_json, calls_json))
  @publish()
  call
}

// A clerk agrees to what a `w` takes off its area's total before their desk has caught up with the
// others. It mustn't air if that amount has changed in between.
fn check_loss_was_shown(call: Call, on_screen: Desk, caught_up: Desk) {
  if call.status is :on_air(_) and on_screen.area_loss(call) != caught_up.area_loss(call) {
    fail Trouble { message: "the area's total has just changed, so check what this takes off" }
  }
}

// The caller holds the lock for this and for `publish`.
fn Night.catch_up(edit self) {
  // Other clerks are waiting, so the night is only replayed from its start for a changed district.
  claim if succeeds and @loaded.district_json == old @loaded.district_json { Desk.new never called }

  district_json = read_from(@folder, "district.json")
  calls_json = read_from(@folder, "calls.json")
  if district_json == @loaded.district_json and calls_json == @loaded.calls_json { return }

  (described, history) = parse(district_json, calls_json)
  if not history.starts_with(@loaded.desk.history) {
    fail Trouble {
      message: "calls.json has lost calls that are in this desk's log. Put the latest copy back, "
        + "or start the desk again to go on without them",
    }
  }

  if layout_of(described) != layout_of(@loaded.desk.district) {
    fail Trouble { message: "district.json has new candidates or codes, so start the desk again" }
  }

  earlier = if district_json == @loaded.district_json { @loaded.desk } else { Desk.new(described) }
  desk = replay(earlier, history[earlier.history.size..])
  @loaded = Frozen.of(Loaded.new(desk, district_json, calls_json))
}

fn Night.publish(edit self) {
  claim before io.save(_, contents, _) { contents == (old self).loaded.results_json.bytes }

  // Unless there's a warning, the file was found or saved with the results of this desk.
  claim @warning is not none
    or any io.read(_, _) returned contents { contents == @loaded.results_json.bytes }
    or io.save returned _

  path: Path = "{@folder}/results.json"
  @warning = none
  {
    published = io.read(path) catch io.Error { reason: :missing, .. } { [] }
    if published != @loaded.results_json.bytes { io.save(path, @loaded.results_json) }
  } catch e {
    @warning = e.unquoted()
  }
}

fn parse(district_json: [u8], calls_json: [u8]) -> (District, List<Entry>) {
  described = district.parse(district_json) catch e {
    fail Trouble { message: "district.json: {e.reason}" }
  }

  saved = json.decode_saved<CallsFile>(calls_json) catch e {
    fail Trouble { message: "calls.json: {e}" }
  }

  if not saved.history.is_empty() and saved.layout != layout_of(described) {
    fail Trouble {
      message: "district.json: the candidates and codes can't change after the first call",
    }
  }

  (described, saved.history)
}

// Carries a desk forward by saved steps that it hasn't seen.
fn replay(earlier: Desk, entries: [Entry]) -> Desk {
  claim if succeeds {
    result.history == earlier.history + entries and result.district == earlier.district
  }

  var desk = earlier
  for entry in entries {
    desk.record(entry.event, entry.at) catch refusal {
      number = desk.history.size + 1
      fail Trouble {
        message: "calls.json: entry {number} doesn't fit district.json: {refusal.message}",
      }
    }
  }

  desk
}

fn Loaded.new(take desk: Desk, district_json: [u8], calls_json: [u8]) -> Loaded {
  results_json = results.file_text(desk.district, desk.count)
  Loaded { desk, district_json, calls_json, results_json }
}

fn layout_of(described: District) -> Layout {
  Layout {
    candidates: described.candidates.map(name => "{name}"),
    codes: described.areas.map(area => ["{area.code}"] + area.places.map(place => "{place.code}")),
  }
}

fn has_file(folder: Path, name: Str) -> Bool {
  io.exists("{folder}/{name}") catch e { fail trouble(e) }
}

fn read_from(folder: Path, name: Str) -> List<u8> {
  io.read("{folder}/{name}") catch e { fail trouble(e) }
}

fn lock(folder: Path) -> io.Lock {
  io.lock("{folder}/", lock_wait) catch e { fail trouble(e) }
}

fn trouble(e: io.Error) -> Trouble { Trouble { message: e.unquoted() } }
