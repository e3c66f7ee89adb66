// The whole screen: the clerk's work on the left, and what's on the air on the right.
import extra/term_ui as ui
import extra/tui { Run }
import ./app { App, Notice, Tab }
import ./calls_view
import ./desk { Desk }
import ./district { Caller }
import ./form_view
import ./results
import ./styles
import ./wording

// In a narrower terminal, the form gets the whole width.
const min_columns_for_results = 80

// At 80x24, a form with this many doubts can need the row that's kept for notices.
const min_doubts_to_use_notice_row = 4

pub fn show(app: App, desk: Desk, warning: Text?, now: Moment) {
  header(app.tab, desk)
  if warning is some(reason) {
    ui.text("RESULTS FILE NOT UPDATED: {reason}", style: styles.bad)
  }

  ui.with_size((columns, _) => ui.row(height: :fill, () => {
    if app.tab is not :phone {
      calls_view.show(app, desk, now)
    } else if app.form is some(form) {
      form_view.show(form, desk)
    } else {
      directory(app, desk)
    }

    if columns >= min_columns_for_results { on_air(desk) }
  }))

  if app.notice is some(notice) {
    notice_line(notice, desk)
  } else if app.form is not some(form) or form.doubts(desk).size < min_doubts_to_use_notice_row {
    ui.label("")
  }

  key_line(keys(app, desk))
}

fn header(current: Tab, desk: Desk) {
  ui.row(gap: 1, padding: (1, 0), () => {
    ui.label(desk.district.name, style: styles.strong, width: :fill)
    places = desk.count.places().with_noun("place", "places")
    ui.label("{desk.count.places_reporting().with_commas()} of {places} in")
    for tab in Tab.all {
      ui.label(" {tab.title} ", style: tui.Style { reverse: tab == current })
    }

    held = desk.held_count()
    ui.label("{held} held", style: if held > 0 { styles.doubtful } else { styles.muted })
  })
}

fn directory(app: App, desk: Desk) {
  found = desk.district.search(app.search)
  columns = [
    ui.TableColumn { title: "Code", width: :fit },
    ui.TableColumn { title: "Caller" },
    ui.TableColumn { title: "Votes", width: :fit, align: :right },
    ui.TableColumn { title: "", width: :fixed(5) },
  ]
  ui.panel("Who is calling?", width: :fill, padding: (1, 0), () => {
    ui.label("Code or name: {app.search}_", style: styles.strong)
    if found.is_empty() {
      return ui.label("No caller matches.", style: styles.doubtful)
    }

    _ = ui.table_list(
      "callers",
      columns,
      found.size,
      app.caller_row else 0,
      takes_focus: app.caller_row is not none,
      (row, column) => { caller_cell(found[row], column, desk) },
    )
  })
}

fn caller_cell(caller: Caller, column: Size, desk: Desk) {
  area = desk.count.areas[caller.source.area]
  tally = area.tally(caller.source.place)
  match column {
    0 => ui.label(caller.code)
    1 if caller.source.place is none => ui.label(caller.name, style: styles.strong)
    1 => ui.label("  {caller.name}")
    2 if caller.source.place is some(at) and area.reporting(at) is :through_area => {
      ui.label("via area", style: styles.accent, align: :right)
    }
    2 => ui.label(tally.votes.sum().with_commas(), align: :right)
    _ if desk.calls.any(call => call.status is :held and call.source == caller.source) => {
      ui.label("held", style: styles.doubtful)
    }
    else => if tally.is_final { ui.label("final", style: styles.good) }
  }
}

fn on_air(desk: Desk) {
  votes = desk.count.votes()
  standing = desk.count.standing()
  (verdict, style) = match standing {
    :unassailable(_, _) => ("UNASSAILABLE", tui.Style { ..styles.good, reverse: true })
    :level | :ahead(_, _) => ("NOT DECIDED", styles.strong)
  }

  ui.panel("On the air", width: :percent(36), padding: (1, 0), () => {
    ui.with_size((_, rows) => ranking(desk, votes, rows))
    ui.label("Counted: {votes.sum().with_commas()}")
    ui.separator()
    ui.label(verdict, style: style, align: :center)
    if standing is :unassailable(_, _) { warn_of_held_calls(desk.held_count()) }
    ui.text(results.summary(desk.district, desk.count))
  })
}

fn warn_of_held_calls(held: Size) {
  if held == 0 { return }
  calls = held.with_noun("held call", "held calls")
  them = if held == 1 { "it" } else { "them" }
  ui.text("{calls}. Settle {them} before calling the result.", style: styles.bad)
}

// If a long ballot doesn't fit, the bars are left out, and then whoever has the fewest votes.
fn ranking(desk: Desk, votes: [Int], rows: Size) {
  counted = votes.sum()
  ranked = List.filled_by(votes.size, at => at).sorted_by(at => -votes[at])
  for at in ranked.first_items(rows) {
    ui.row(gap: 1, () => {
      ui.label(desk.district.candidates[at], width: :fill)
      ui.label(votes[at].with_commas(), style: styles.strong)
    })

    if rows < 2 * votes.size { continue }
    ui.row(() => {
      ui.progress_bar(votes[at], max(counted, 1), style: styles.accent)
      ui.label(wording.percent(votes[at], counted), align: :right, width: :fixed(7))
    })
  }
}

fn notice_line(notice: Notice, desk: Desk) {
  match notice {
    :dropped => ui.label(" Dropped. Nothing was changed.", style: styles.muted)
    :failed(reason) => ui.text(" Couldn't save: {reason}", style: styles.bad)
    :saved(call) => {
      (status, style) = styles.status(call.status)
      caller = desk.district.caller(call.source)
      ui.label(" Call {call.number} from {caller.name}: {status}.", style: style)
    }
  }
}

fn keys(app: App, desk: Desk) -> List<(Text, Text)> {
  if app.tab is not :phone { return calls_view.keys(app, desk) }
  if app.form is some(form) { return form_view.keys(form, desk) }
  [("Enter", "take call"), ("↑↓", "choose"), ("Tab", "held calls"), ("Ctrl-Q", "quit")]
}

fn key_line(shortcuts: [(Text, Text)]) {
  var runs = List<Run>()
  for (key, action) in shortcuts {
    runs.push(Run { text: " {key} ", style: styles.accent })
    runs.push(Run { text: "{action} " })
  }

  ui.styled_text(runs)
}
