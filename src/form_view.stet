// Draws the form for one call.
import extra/term_ui as ui
import ./desk { Desk }
import ./district { Source }
import ./doubts { Doubt }
import ./form { Form, PlaceList }
import ./styles
import ./widgets { list_doubts, list_names }
import ./wording

pub fn show(form: Form, desk: Desk) {
  caller = wording.caller(desk.district, form.source)
  amending = if form.amends is some(call) { ", amending call {call.number}" } else { "" }
  ui.panel("{caller}{amending}", width: :fill, padding: (1, 0), () => {
    if form.stage is :kind { return kind_menu(form.source, desk) }
    if form.place_list is some(list) { return place_list(list, form.source, desk) }

    prompt = if form.stage is :figures { "Figures in ballot order" } else { "READ BACK" }
    ui.label("{prompt}: {wording.kind(form.kind(), form.is_final)}", style: styles.strong)
    list_names(form.source, form.names, desk.district)
    ballot(form, desk)
    if form.stage is :figures { return }

    effect(form, desk)
    found = form.doubts(desk)
    list_doubts(found, desk.district)
    if not found.is_empty() {
      ui.label("It will be held off the air.", style: styles.strong)
    }

    // An area's total gives way to `w` but not to `m`, so it may have no room for these figures.
    needs_withdrawal = form.may_be_our_mistake()
      and has_conflict(form.doubts(desk, is_our_mistake: true))
      and not has_conflict(found)
    if needs_withdrawal {
      ui.text("With m it would be held, as it doesn't fit the area's total.", style: styles.bad)
    }

    if form.stage is :whose_slip {
      ask_whose_slip(form, desk)
    } else if found.is_empty() {
      ending = if needs_withdrawal { " with w." } else { ". It will go on the air." }
      ui.label("All checks pass{ending}", style: styles.good)
    }
  })
}

fn has_conflict(found: [Doubt]) -> Bool { found.any(doubt => doubt is :conflict(_)) }

fn ask_whose_slip(form: Form, desk: Desk) {
  if not form.may_be_our_mistake() {
    return ui.text("Does the caller withdraw the old figures?", style: styles.bad)
  }

  call = form.call(desk) else panic("a form that's been read back has every figure")
  loss = desk.area_loss(call) else panic("the caller is a place")
  cost = wording.cost_of_withdrawal(desk.district, desk.count, form.source, loss)
  total = wording.area_total(desk.district, form.source)
  choice("w", "The caller withdraws figures they gave out. {cost}")
  choice("m", "Our mistake, misheard or mistyped. {total} stays as it is.")
}

fn choice(key: Str, meaning: Str) {
  ui.row(() => {
    ui.label(key, style: styles.accent, width: :fixed(2))
    ui.text(meaning, width: :fill)
  })
}

pub fn keys(form: Form, desk: Desk) -> List<(Text, Text)> {
  if form.place_list is not none {
    return [
      ("Space", "tick"),
      ("a", "all"),
      ("=", "same"),
      ("↑↓", "move"),
      ("Enter", "keep"),
      ("Esc", "cancel"),
    ]
  }

  var changes: List<(Text, Text)> = [
    (if form.source.place is none { "t/c" } else { "a/t/c" }, "kind"),
  ]
  if form.choice is not :addition {
    changes.push(("f", if form.is_final { "not final" } else { "final" }))
  }

  if form.source.place is none { changes.push(("p", "places")) }
  match form.stage {
    :kind => [("Esc", "drop call")]
    :figures =>
      [("Enter", "next"), ("=", "same"), ("↑↓", "move")] + changes + [("Esc", "drop call")]
    :read_back => {
      if form.suspected_swap(desk) is not none { changes.insert(0, ("s", "swap")) }
      [("y", "agreed"), ("n", "retype"), ("↑↓", "move")] + changes
    }
    :whose_slip if form.may_be_our_mistake() => [
      ("w", "withdraw them"),
      ("m", "our mistake"),
      ("Esc", "back"),
    ]
    :whose_slip => [("w", "withdraw them"), ("Esc", "back")]
  }
}

fn kind_menu(source: Source, desk: Desk) {
  ui.label("What kind of report is it?", style: styles.strong)
  ui.label("")
  if source.place is not none { menu_item("a", "Addition", "votes since their last call") }
  menu_item("t", "Running total", "all their votes so far")
  menu_item("c", "Correction", "replaces a wrong total")
  ui.spacer()
  if source.place is none {
    ui.text(
      "An area total includes the places that it covers, and isn't added to them.",
      style: styles.muted,
    )
  }

  if desk.count.tally(source).is_final {
    ui.label("This count is already final.", style: styles.doubtful)
  }
}

fn menu_item(key: Str, name: Str, meaning: Str) {
  ui.row(() => {
    ui.label(key, style: styles.accent, width: :fixed(3))
    ui.label(name, width: :fixed(15))
    ui.label(meaning, style: styles.muted)
  })
}

fn place_list(list: PlaceList, source: Source, desk: Desk) {
  ui.label("Which places are in these figures?", style: styles.strong)
  _ = ui.list("places", list.ticks.size, list.row, place => {
    tick = if list.ticks[place] { "[x]" } else { "[ ]" }
    ui.label("{tick} {wording.caller(desk.district, Source { ..source, place })}")
  })

  ui.label("With none ticked, they cover every place.", style: styles.muted)
}

// A row for each candidate: what the caller had, what they've said, and what that comes to.
fn ballot(form: Form, desk: Desk) {
  before = form.earlier_tally(form.choice, desk)
  (old_title, said_title, outcome_title) = match form.choice {
    :addition => ("So far", "Adds", "Makes")
    :running_total => ("So far", "Total", "Change")
    :correction => ("Was", "Now", "Change")
  }

  most_before = before.votes.max() else 0
  most_typed = form.figures.filter_map(figure => figure.votes()).max() else 0
  columns = [
    ui.TableColumn { title: "" },
    figure_column(old_title, most_before),
    figure_column(said_title, most_typed),
    figure_column(outcome_title, most_before + most_typed),
  ]
  _ = ui.table_list("ballot", columns, form.figures.size, form.row, (row, column) => match column {
    0 => ui.label("{row + 1} {desk.district.candidates[row]}")
    1 => ui.label(before.votes[row].with_commas(), style: styles.muted, align: :right)
    2 => {
      figure = form.figures[row].votes().map(votes => votes.with_commas()) else ""
      cursor = if form.stage is :figures and row == form.row { "_" } else { "" }
      ui.label("{figure}{cursor}", style: styles.strong, align: :right)
    }
    else => if form.figures[row].votes() is some(figure) {
      ui.label(outcome(form, before.votes[row], figure), style: styles.muted, align: :right)
    }
  })
}

// A figure is never cut short, and has room for a sign or the cursor.
fn figure_column(title: Str, largest: Int) -> ui.TableColumn {
  ui.TableColumn { title, width: :fixed(max(largest.with_commas().size + 1, 7)), align: :right }
}

fn outcome(form: Form, before: Int, figure: Int) -> Text {
  if form.choice is :addition { return (before + figure).with_commas() }
  "{if figure > before { "+" } else { "" }}{(figure - before).with_commas()}"
}

// The turnout, and how the report overlaps what's already on the air.
fn effect(form: Form, desk: Desk) {
  report = form.report() else return
  area = desk.count.areas[form.source.area]
  votes = report.totals_after(desk.count.tally(form.source)).sum()
  voters = area.voters(form.source.place, report.names)
  turnout = wording.percent(votes, voters)
  ui.label("In all {votes.with_commas()} of {voters.with_commas()} voters  {turnout}")

  overlap = area.overlap(form.source.place, report) else return
  from = if form.source.place is none { "its places" } else { "the area" }
  ui.text(
    "Already in from {from}: {overlap.already_in.with_commas()}. New: {overlap.new.with_commas()}.",
    style: styles.accent,
  )
}
