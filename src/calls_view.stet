// Draws the held calls, or the log of them all, with the details of the chosen one.
import extra/term_ui as ui
import ./app { App }
import ./calls { Call }
import ./desk { Desk, Request }
import ./styles
import ./widgets { list_doubts, list_names }
import ./wording

const columns = [
  ui.TableColumn { title: "#", width: :fit, align: :right },
  ui.TableColumn { title: "Age", width: :fit, align: :right },
  ui.TableColumn { title: "Caller" },
  ui.TableColumn { title: "", width: :fixed(9) },
]

// At 80x24, a call with this many doubts needs the separator's row, and some of the figures'.
const min_doubts_for_compact_details = 6

pub fn show(app: App, desk: Desk, now: Moment) {
  title = if app.tab is :held { "Held off the air" } else { "Every call" }
  ui.panel(title, width: :fill, padding: (1, 0), () => {
    if app.pending is some(request) { return question(request, desk) }
    selected = app.selected_call(desk) else return ui.label("There are none.", style: styles.muted)

    listed = app.listed_calls(desk)
    _ = ui.table_list(title, columns, listed.size, app.call_row(listed), (row, column) => {
      call = desk.calls[listed[row] - 1]
      (status, style) = styles.status(call.status)
      match column {
        0 => ui.label("{call.number}", align: :right)
        1 => ui.label(wording.age(now - desk.time_taken(call)), align: :right)
        2 => ui.label(wording.caller(desk.district, call.source))
        else => ui.label(status, style: style)
      }
    })

    found = if selected.status is :held { desk.doubts_about(selected) } else { [] }
    is_crowded = found.size >= min_doubts_for_compact_details
    if not is_crowded { ui.separator() }
    details(selected, desk, is_crowded)
    list_doubts(found, desk.district)
  })
}

pub fn keys(app: App, desk: Desk) -> List<(Text, Text)> {
  if app.pending is not none { return [("y", "yes"), ("n", "no")] }
  var actions = List<(Text, Text)>()
  if app.selected_call(desk) is some(call) and call.status is :held {
    if desk.can_release(call) { actions.push(("r", "release")) }
    if app.form is none and desk.can_amend(call) { actions.push(("e", "amend")) }
    actions.push(("d", "discard"))
  }

  actions + [("↑↓", "choose"), ("Tab", "next tab"), ("Esc", "phone")]
}

// This draws the request and not the selection, so the clerk agrees to exactly what will be sent.
fn question(request: Request, desk: Desk) {
  if request is :release(call, waived) {
    details(call, desk)
    list_doubts(waived, desk.district)
    if call.report.is_withdrawal() { warn_of_loss(call, desk) }
    ui.text("\nHave you rung back, and do they stand by it?", style: styles.accent)
  } else if request is :discard(call) {
    details(call, desk)
    ui.text("\nDiscard this call for good?", style: styles.accent)
  }
}

// The area's total may have changed since the call was held, so this goes by the air as it is now.
fn warn_of_loss(call: Call, desk: Desk) {
  loss = desk.area_loss(call) else return
  cost = wording.cost_of_withdrawal(desk.district, desk.count, call.source, loss)
  ui.text(cost, style: styles.strong)
  if loss.reopens { ui.text("That total stops being final.", style: styles.bad) }
}

fn details(call: Call, desk: Desk, is_crowded: Bool = false) {
  kind = wording.kind(call.report.kind, call.report.is_final)
  ui.text(
    "Call {call.number}, {wording.caller(desk.district, call.source)}: {kind}",
    style: styles.strong,
  )
  list_names(call.source, call.report.names, desk.district)
  figures = List.filled_by(call.report.figures.size, at => {
    "{desk.district.candidates[at]} {call.report.figures[at].with_commas()}"
  })

  ui.text(figures.join(if figures.size <= 6 and not is_crowded { "\n" } else { "; " }))
  if call.report.kind is :correction(withdrawn) {
    whose = if call.report.is_our_mistake {
      "Our mistake. Replaces"
    } else {
      "Caller's slip. Withdraws"
    }

    ui.text(
      "{whose} {withdrawn.votes.map(votes => votes.with_commas()).join(" / ")}",
      style: styles.muted,
    )
  }
}
