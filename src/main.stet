// phonedesk [--new] FOLDER
//
// Takes phoned-in vote counts on election night, and keeps FOLDER/results.json up to date.
import cli
import io
import screen_io { ScreenIo }
import system
import terminal
import extra/term_ui as ui
import extra/tui { Key }
import ./app { App }
import ./desk
import ./night { Night, Trouble }
import ./view

// Only the desk's own checks, or the replay of saved decisions, can put a call on the air.
claim never uses desk.Desk.record except [desk.Desk.handle, night.replay]

// No other code writes to the night's folder.
claim never uses files except [
  files.read,
  night.begin,
  night.lock,
  night.Night.send,
  night.Night.publish,
]

// Takes phoned-in vote counts, and keeps FOLDER/results.json up to date.
data Options {
  folder: cli.File,
  new: Bool,  // begin a night, with the sample district unless FOLDER has a district.json
}

Options is cli.Cli { folder as "FOLDER" }

// How long the program has to finish after a signal such as SIGTERM.
const time_to_stop = 5s

// How often it looks for other clerks' calls.
const refresh_interval = 1s

type State { app: App, night: Night }

fn State.press(edit self, key: Key) {
  request = @app.press(key, @night.desk()) else return
  call = @night.send(request) catch e { return @app.failed(e.message) }
  @app.saved(call)
}

fn State.show(edit self) {
  ui.intercept_keys(event => {
    match event {
      :key(:char('q'), :ctrl) => ui.quit()
      :key(key, :plain) => @press(key)
      else => return false
    }

    true
  })

  if ui.every("refresh", refresh_interval) { @night.refresh() }
  view.show(@app, @night.desk(), @night.warning, Clock.now())
}

fn run(options: Options) -> ui.Ending {
  folder = options.folder.path()
  if options.new { night.begin(folder) }
  var state = State { app: App {}, night: Night.open(folder) }

  // A quick typist's Escape and next key mustn't be read as Alt.
  keyboard_only = ui.Options { uses_mouse: false, uses_alt: false }
  (ending, received) = terminal.full_screen(time_to_stop, screen => with ScreenIo = screen.io() {
    ui.run(edit state, keyboard_only, (edit draft, edit provider) => with ui.View = edit provider {
      draft.show()
    })
  }) catch e {
    fail Trouble { message: "can't use the terminal: {e}" }
  }

  // If a signal stopped the program, it exits by that signal once main has returned.
  if received is some(signal) { Signals.exit_with_signal(signal) }
  if state.night.warning is not none { state.night.refresh() }
  if state.night.warning is some(reason) {
    fail Trouble { message: "the results file may be out of date: {reason}" }
  }

  ending
}

fn main() -> u8 {
  options = cli.read<Options>("phonedesk") catch e { return cli.report(e) }
  ending = run(options) catch e {
    return io.report(1, "phonedesk: {system.unquoted_line(e.message)}")
  }

  match ending {
    :quit => 0
    :interrupted => 130  // as a shell reports Ctrl-C
  }
}
