// These tests run the real main on a simulated machine, with a terminal for each clerk.
import json
import extra/tui
import server/scenarios {
  HostProcess, becomes_true, power_loss, read_file, run_command, set_disk_fault, start_command,
  write_file,
}
import ./district
import ./fixtures { vale_json }
import ./results { Results }

const ctrl_q = "\x11"

fn screen(clerk: HostProcess) -> Text {
  var pane = tui.Pane.new(80, 24, 0)
  _ = pane.push(clerk.terminal_output().bytes)
  pane.frame(0).text()
}

// Types the keys, and waits for the screen to show the text.
fn press(clerk: HostProcess, keys: Str, expected: Str) {
  clerk.type_text(keys)
  _ = becomes_true(3s, () => screen(clerk).contains(expected))
  expect screen(clerk).contains(expected)
}

fn sit_down(arguments: Str = "night") -> HostProcess {
  clerk = start_command(arguments, has_terminal: true)
  press(clerk, "", "Who is calling?")
  clerk
}

fn first_clerk() -> HostProcess {
  write_file("night/district.json", vale_json)
  sit_down("--new night")
}

fn published() -> Results {
  json.decode<Results>(read_file("night/results.json") else panic("there's no results file"))
}

fn published_votes() -> List<Int> { published().candidates.map(candidate => candidate.votes) }

test "a night goes from the first batch to an unassailable lead" with scenarios {
  scenarios.run(main, autostart: false, () => {
    clerk = first_clerk()
    press(clerk, "11\ra300 100 20 y", "Call 1 from Mill: on air.")
    press(clerk, "pond\rt900 5 5 y", "Call 2 from Millpond: HELD.")
    press(clerk, "north\rt450 250 50 fy", "Call 3 from North area: on air.")
    expect published_votes() == [450, 250, 50] and not published().unassailable

    press(clerk, "2\rt0 0 1 y", "UNASSAILABLE")
    expect published().unassailable and published().most_outstanding == 199

    press(clerk, "11\rc290 100 20 yw", "NOT DECIDED")
    expect published_votes() == [440, 250, 51] and not published().unassailable
    clerk.type_text(ctrl_q)
    expect clerk.wait_for_exit(1s) == 0
  })
}

test "an area keeps its total after our mistake at a place, through a restart" with scenarios {
  scenarios.run(main, autostart: false, () => {
    clerk = sit_down("--new night")
    press(clerk, "11\rt900 50 20 10 y10\rt1000 500 170 80 y", "Call 2 from Harbour area: on air.")
    press(clerk, "11\rc90 50 20 10 ym", "Call 3 from Custom House: on air.")
    power_loss()
    _ = sit_down()
    expect published_votes() == [1000, 500, 170, 80]
  })
}

test "two clerks who take the same batch count it once, through a power cut" with scenarios {
  scenarios.run(main, autostart: false, () => {
    clerks = [first_clerk(), sit_down()]
    for clerk in clerks { press(clerk, "11\ra60 30 10 ", "All checks pass") }
    for clerk in clerks { clerk.type_text("y") }
    for clerk in clerks { press(clerk, "", "1 held") }

    power_loss()
    press(sit_down(), "", "1 held")
    expect published_votes() == [60, 30, 10]
  })
}

test "a call that can't be saved stays on the form, to be sent again" with scenarios {
  scenarios.run(main, autostart: false, () => {
    clerk = first_clerk()
    set_disk_fault(:full)
    press(clerk, "11\ra60 30 10 y", "Couldn't save")
    set_disk_fault(:ok)
    press(clerk, "y", "Call 1 from Mill: on air.")
  })
}

test "a call isn't saved under other names if the district changes while it's taken"
    with scenarios {
  scenarios.run(main, autostart: false, () => {
    clerk = first_clerk()
    press(clerk, "12\rt40 35 10 ", "All checks pass")
    edited = each(
      vale_json.replace(`"Ash", "Birch"`, `"Birch", "Ash"`),
      vale_json.replace(`"12", "name": "School"`, `"13", "name": "Chapel"`),
      vale_json.replace(`"Cedar"`, `"Cedar", "Damson"`).replace("10]", "10, 5]"),
    )
    write_file("night/district.json", edited)
    press(clerk, "y", "Couldn't save")
    expect screen(clerk).contains("12 School") and published().counted == 0

    // No call has been taken, so a desk that's started now takes the new district.
    _ = sit_down()
    expect published().candidates.map(candidate => candidate.name)
      == district.parse(edited).candidates.map(name => "{name}")
  })
}

test "it says why it can't start" with scenarios {
  scenarios.run(main, autostart: false, () => {
    for (arguments, reason) in [
      ("night", "add --new"),
      ("--new night", "can't use the terminal"),
      ("--new night", "already begun"),
    ] {
      ended = run_command(arguments)
      expect ended.exit_code == 1 and ended.stderr.contains(reason)
    }
  })
}

test "Ctrl-C ends it without sending a call that's half taken" with scenarios {
  scenarios.run(main, autostart: false, () => {
    clerk = first_clerk()
    clerk.type_text("11\ra60 30 10 \x03")
    expect clerk.wait_for_exit(1s) == 130 and published_votes() == [0, 0, 0]
  })
}

test "a results file that can't be kept up is reported on the screen and at the end"
    with scenarios {
  scenarios.run(main, autostart: false, () => {
    clerk = first_clerk()
    write_file("night/calls.json", "damaged")
    press(clerk, "", "RESULTS FILE NOT UPDATED")
    clerk.type_text(ctrl_q)
    expect clerk.wait_for_exit(1s) == 1 and read_file("night/calls.json") == "damaged"
  })
}

test "a held total that's amended into an addition after a restart adds only what was typed"
    with scenarios {
  (last_row, dunmore) = each(("=", 60), ("60 ", 120))
  scenarios.run(main, autostart: false, () => {
    clerk = sit_down("--new night")
    press(
      clerk,
      "11\rt700 350 110 60 y11\rt100 50 15 {last_row}y",
      "Call 2 from Custom House: HELD.",
    )
    power_loss()
    press(sit_down(), "\teay", "Call 2 from Custom House: on air.")
    expect published_votes() == [800, 400, 125, dunmore]
  })
}
