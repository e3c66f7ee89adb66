// The form for one call, driven by single keys: the kind, the figures, and then the read-back.
import extra/tui { Key }
import ./calls { Call }
import ./desk { Desk, Request }
import ./district { Source, Votes }
import ./doubts { Doubt }
import ./names { Names }
import ./reports { Kind, Report, Tally }

pub type Stage =
  | kind
  | figures
  | read_back
  // A correction's second confirmation. It has keys of its own, so a doubled `y` can't give it.
  | whose_slip

pub type Outcome = open | abandoned | finished(Request)

// The kind of report, as it's keyed. What a correction withdraws is kept in `Form.was`.
pub type Choice = addition | running_total | correction

// What's in one candidate's row.
pub type Figure =
  | blank
  | typed(Votes)
  // `=` filled it in, and it hasn't been retyped.
  | same(Votes)

pub fn Figure.votes(self) -> Votes? {
  match self {
    :blank => none
    :typed(votes) | :same(votes) => votes
  }
}

// An area's places while they're being ticked.
pub data PlaceList { ticks: List<Bool>, row: Size = 0 }

pub type Form {
  pub readonly source: Source,
  // The held call that this form changes, unless it's for a new call.
  pub readonly amends: Call? = none,
  pub readonly stage: Stage = :kind,
  pub readonly choice: Choice = :running_total,
  // The total that was last under "Was". It outlasts a change of kind, for `ticks_follow_the_air`.
  was: Tally? = none,
  pub readonly is_final: Bool = false,
  pub readonly names: Names = [],
  // While this is open it takes every key, and the stage waits behind it.
  pub readonly place_list: PlaceList? = none,
  pub readonly figures: List<Figure>,
  pub readonly row: Size = 0,
  // On arriving at a row, the first digit replaces what's there.
  is_fresh: Bool = true,
}
  claim @stage is not :whose_slip or (@choice is :correction and @place_list is none)
  claim @choice is not :correction or @was is not none
  // No figure that `=` filled in adds a vote, whenever the kind was chosen.
  claim if @choice is :addition {
    every figure in @figures { figure is not :same(votes) or votes == 0 }
  }

pub fn Form.new(source: Source, candidates: Size) -> Form {
  Form { source, figures: List.filled(candidates, :blank) }
}

pub fn Form.amending(call: Call) -> Form {
  // The form knows which rows `=` filled in, as it did before the call was held.
  claim result.has_same_rows_as(call.report)

  (choice, was): (Choice, Tally?) = match call.report.kind {
    :addition => (:addition, none)
    :running_total => (:running_total, none)
    :correction(withdrawn) => (:correction, withdrawn)
  }

  Form {
    source: call.source,
    amends: call,
    stage: :read_back,
    choice,
    was,
    is_final: call.report.is_final,
    names: call.report.names,
    figures: figures_of(call.report),
  }
}

// A report is saved with its `=` rows in a list of their own. Only this and `Form.report` convert.
fn figures_of(report: Report) -> List<Figure> {
  List.filled_by(report.figures.size, row => {
    if report.same_rows.has(row) { :same(report.figures[row]) } else { :typed(report.figures[row]) }
  })
}

spec fn Form.has_same_rows_as(self, report: Report) -> Bool {
  every row, figure in @figures { (figure is :same(_)) == report.same_rows.has(row) }
}

pub fn Form.kind(self) -> Kind {
  match @choice {
    :addition => :addition
    :running_total => :running_total
    :correction => :correction(@was else panic("a correction has figures to withdraw"))
  }
}

// This is none until every candidate has a figure, since a blank is never taken for a zero.
pub fn Form.report(self, is_our_mistake: Bool = false) -> Report? {
  claim if result is some(report) { @has_same_rows_as(report) }

  var figures = List<Votes>(), same_rows = List<Size>()
  for row, figure in @figures {
    figures.push(try figure.votes())
    if figure is :same(_) { same_rows.push(row) }
  }

  Report { kind: @kind(), figures, is_final: @is_final, is_our_mistake, names: @names, same_rows }
}

// The caller's figures that are shown under "So far", or for a correction under "Was".
pub fn Form.earlier_tally(self, choice: Choice, desk: Desk) -> Tally {
  if choice is :correction and @was is some(withdrawn) { return withdrawn }
  desk.count.tally(@source)
}

pub fn Form.may_be_our_mistake(self) -> Bool {
  @choice is :correction and @source.place is not none
}

// The call that the desk would have if the form were sent now.
pub fn Form.call(self, desk: Desk, is_our_mistake: Bool = false) -> Call? {
  report = try @report(is_our_mistake)
  if @amends is some(held) {
    desk.as_amended(held, report)
  } else {
    desk.as_new_call(@source, report)
  }
}

pub fn Form.doubts(self, desk: Desk, is_our_mistake: Bool = false) -> List<Doubt> {
  call = @call(desk, is_our_mistake) else return []
  desk.doubts_about(call)
}

pub fn Form.suspected_swap(self, desk: Desk) -> (Size, Size)? {
  for doubt in @doubts(desk) {
    if doubt is :swapped(first, second) { return (first, second) }
  }

  none
}

pub fn Form.press(edit self, key: Key, desk: Desk) -> Outcome {
  // Nothing is sent without a read-back, and a correction has to be confirmed after that.
  claim if result is :finished(:submit(_, report) | :amend(_, report)) {
    if report.kind is :correction(_) {
      old @stage is :whose_slip
        and if report.is_our_mistake {
          key is :char('m') and @source.place is not none
        } else {
          key is :char('w')
        }
    } else {
      old @stage is :read_back and key is :char('y')
    }
  }

  claim if @stage is :whose_slip {
    @figures == old @figures
      and @kind() == (old self).kind()
      and @names == old @names
      and (old @stage is :whose_slip or (old @stage is :read_back and key is :char('y')))
  }

  // The names change only by Enter on the list of places, or by `c` if they aren't the clerk's own.
  claim @names == old @names
    or (old @place_list is not none and key is :enter)
    or (key is :char('c')
      and ((@amends is none and (old @names).is_empty()) or (old @was)?.names == old @names)
      and @names == desk.count.tally(@source).names)

  // A correction that leaves a total's places alone only comes to change them through that list.
  claim if (old self).kind() is :correction(older) and @kind() is :correction(newer) {
    old @names != older.names or @names == newer.names or old @place_list is not none
  }

  // A call names the places that were read back, and is never sent by `=` or from the list of
  // places.
  claim if result is :finished(:submit(_, report) | :amend(_, report)) {
    report.names == old @names
  }

  claim if old @place_list is not none or key is :char('=') { result is :open }

  // At the figures, `=` changes one row, to what leaves that candidate as they were.
  claim if key is :char('=') and old @stage is :figures and old @place_list is none {
    old @row < @figures.size and every row, figure in @figures {
      if row != old @row {
        figure == (old @figures)[row]
      } else {
        figure is :same(votes) and match @kind() {
          :addition => votes == 0
          :running_total => votes == desk.count.tally(@source).votes[row]
          :correction(withdrawn) => votes == withdrawn.votes[row]
        }
      }
    }
  }

  if @place_list is not none {
    @tick_places(key, desk)
    return :open
  }

  match (@stage, key) {
    (:whose_slip, :char('w')) => return :finished(@request())
    (:whose_slip, :char('m')) if @may_be_our_mistake() =>
      return :finished(@request(is_our_mistake: true))
    (:whose_slip, :escape | :char('n')) => @stage = :read_back
    (:whose_slip, _) => {}
    (:kind | :figures, :escape) => return :abandoned
    (_, :char('a')) => if @source.place is not none { @choose(:addition, desk) }
    (_, :char('t')) => @choose(:running_total, desk)
    (_, :char('c')) => {
      on_air = desk.count.tally(@source)
      if @ticks_follow_the_air() { @names = on_air.names }
      @was = on_air
      @choose(:correction, desk)
    }
    (:kind, _) => {}
    (_, :char('f')) => @is_final = not @is_final and @choice is not :addition
    (_, :char('p')) => if @source.place is none {
      places = desk.district.areas[@source.area].places.size
      @place_list = PlaceList { ticks: @names.ticks(places) }
    }
    (:figures, _) => @edit_figures(key, desk)
    (:read_back, :char('y')) => {
      if @choice is not :correction { return :finished(@request()) }
      @stage = :whose_slip
    }
    (:read_back, :char('n') | :escape) => @stage = :figures
    (:read_back, :char('s')) => if @suspected_swap(desk) is some((first, second)) {
      @figures.swap(first, second)
    }
    (:read_back, _) => @move(key)
  }

  :open
}

// Whether `c` replaces the ticks with those of the total on the air, so that correcting a figure
// doesn't change which places the total covers. It does unless the clerk chose the ticks. Nobody
// has if a new call has none, or if they're just those of the total that was last under "Was".
fn Form.ticks_follow_the_air(self) -> Bool {
  (@amends is none and @names.is_empty()) or (@was is some(older) and older.names == @names)
}

fn Form.choose(edit self, choice: Choice, desk: Desk) {
  require @stage is not :whose_slip, choice is not :correction or @was is not none

  if choice is :addition { @is_final = false }
  if @stage is :kind { @stage = :figures }

  // "Same as before" takes one figure in an addition, and another in a total.
  if (choice is :addition) != (@choice is :addition) {
    same = @same_as_before(choice, desk)
    for row in 0..@figures.size {
      if @figures[row] is :same(_) { @figures[row] = :same(same[row]) }
    }
  }

  @choice = choice
}

fn Form.tick_places(edit self, key: Key, desk: Desk) {
  edit list = @place_list else panic("the list of places is open")
  match key {
    :up if list.row > 0 => list.row -= 1
    :down if list.row + 1 < list.ticks.size => list.row += 1
    :char(' ') => list.ticks[list.row] = not list.ticks[list.row]
    :char('a') => list.ticks = List.filled(list.ticks.size, true)
    :char('=') => list.ticks = desk.count.tally(@source).names.ticks(list.ticks.size)
    :enter => {
      @names = names.from_ticks(list.ticks)
      @place_list = none
    }
    :escape => @place_list = none
    else => {}
  }
}

fn Form.edit_figures(edit self, key: Key, desk: Desk) {
  match key {
    :char(char) if char.to_digit(10) is some(digit) => {
      so_far = if @is_fresh { 0 } else { @figures[@row].votes() else 0 }
      votes = Votes.of(so_far * 10 + digit) else return
      @figures[@row] = :typed(votes)
      @is_fresh = false
    }
    :backspace => {
      votes = @figures[@row].votes() else return @move(:up)
      @figures[@row] = if votes < 10 { :blank } else { :typed(votes / 10) }
      @is_fresh = false
    }
    :char('=') => {
      @figures[@row] = :same(@same_as_before(@choice, desk)[@row])
      @advance()
    }
    :enter | :char(' ') => @advance()
    else => @move(key)
  }
}

// The figures that leave every candidate as they were. Adding their votes so far would count those
// twice.
fn Form.same_as_before(self, choice: Choice, desk: Desk) -> List<Votes> {
  if choice is :addition {
    List.filled(@figures.size, 0)
  } else {
    @earlier_tally(choice, desk).votes
  }
}

// Goes down the ballot, then to any row that was skipped, and then to the read-back.
fn Form.advance(edit self) {
  if @figures[@row] is :blank { return }
  if @row + 1 < @figures.size { return @move(:down) }
  if @figures.find_where(figure => figure is :blank) is some(skipped) { return @go_to(skipped) }
  @go_to(0)
  @stage = :read_back
}

fn Form.move(edit self, key: Key) {
  if key is :up and @row > 0 { @go_to(@row - 1) }
  if key is :down and @row + 1 < @figures.size { @go_to(@row + 1) }
}

fn Form.go_to(edit self, row: Size) {
  @row = row
  @is_fresh = true
}

fn Form.request(self, is_our_mistake: Bool = false) -> Request {
  claim result is :submit(_, report) | :amend(_, report)
    and (report.kind is :correction(_)) == (@choice is :correction)
    and report.is_our_mistake == is_our_mistake
    and report.names == @names

  report = @report(is_our_mistake) else panic("a form that's being read back has every figure")
  if @amends is some(call) { :amend(call, report) } else { :submit(@source, report) }
}
