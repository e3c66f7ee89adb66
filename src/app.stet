// What one clerk is doing, and where each key goes. It only reads the desk, and asks for changes by
// returning a Request.
import extra/tui { Key }
import ./calls { Call }
import ./desk { Desk, Request }
import ./form { Form }

pub table Tab | title: Str {
  phone       | "Phone"
  held        | "Held"
  log         | "Log"
}

pub type Notice = saved(Call) | failed(Text) | dropped

pub type Settlement = Request where it is :release(_, _) | :discard(_)

pub data App {
  tab: Tab = :phone,
  // The code or name that's being typed, and the chosen row of what it finds. At first none is
  // chosen, so that a stray Enter can't put the next call under the wrong caller.
  search: Text = "",
  caller_row: Size? = none,
  form: Form? = none,
  // This is a call's number and not a row, since other clerks add and remove rows.
  chosen_call: Size = 0,
  // A release or a discard that's waiting for a yes.
  pending: Settlement? = none,
  notice: Notice? = none,
}

pub fn App.press(edit self, key: Key, desk: Desk) -> Request? {
  // Figures are only sent as they stand on the form, and a correction only by its own keys.
  claim if result is some(:submit(_, report) | :amend(_, report)) {
    old @form is some(form)
      and form.report(is_our_mistake: key is :char('m')) == report
      and if report.kind is :correction(_) {
        form.stage is :whose_slip and key is :char('w' | 'm')
      } else {
        form.stage is :read_back and key is :char('y')
      }
  }

  // On no tab does `=` send anything.
  claim if key is :char('=') { result is none }

  // A held call is only released or discarded by a yes to that very question.
  claim if result is some(:release(_, _) | :discard(_)) {
    result == old @pending and key is :char('y')
  }

  if @pending is not none {
    if key is :char('y') { return @pending.take() }
    if key is :char('n') | :escape { @pending = none }
  } else if key is :tab {
    @tab = Tab.all[(Int(@tab) + 1) % Tab.all.size]
    @chosen_call = if @tab is :log { desk.calls.size } else { 0 }
  } else if @tab is not :phone {
    @review_calls(key, desk)
  } else if edit @form is some(form) {
    match form.press(key, desk) {
      :open => {}
      :abandoned => (@form, @notice) = (none, :dropped)
      :finished(request) => return request
    }
  } else {
    @pick_caller(key, desk)
  }

  none
}

pub fn App.saved(edit self, take call: Call) {
  // A form on another tab is kept, unless the call that it was amending has just been settled.
  if @tab is :phone or @form?.amends?.number == call.number { @form = none }
  @notice = :saved(call)
}

// The form stays open, so the figures needn't be asked for again.
pub fn App.failed(edit self, reason: Str) { @notice = :failed(reason) }

// The numbers of the calls on this tab, oldest first.
pub fn App.listed_calls(self, desk: Desk) -> List<Size> {
  desk.calls.filter_map(call => if @tab is :log or call.status is :held {
    call.number
  } else {
    none
  })
}

// If the chosen call has left the list, the next one takes its place.
pub fn App.call_row(self, listed: [Size]) -> Size {
  listed.find_where(number => number >= @chosen_call) else max(listed.size - 1, 0)
}

pub fn App.selected_call(self, desk: Desk) -> Call? {
  listed = @listed_calls(desk)
  number = try listed.get(@call_row(listed))
  desk.calls[number - 1]
}

fn App.review_calls(edit self, key: Key, desk: Desk) {
  if key is :escape {
    @tab = :phone
    return
  }

  listed = @listed_calls(desk)
  @chosen_call = listed.get(moved(@call_row(listed), listed.size, key)) else return
  call = desk.calls[@chosen_call - 1]
  if call.status is not :held { return }

  match key {
    :char('r') if desk.can_release(call) => @pending = :release(call, desk.doubts_about(call))
    :char('d') => @pending = :discard(call)
    :char('e') if @form is none and desk.can_amend(call) => {
      (@tab, @form, @notice) = (:phone, Form.amending(call), none)
    }
    else => {}
  }
}

fn App.pick_caller(edit self, key: Key, desk: Desk) {
  match key {
    :char(char) => @search.push_char(char)
    :backspace => _ = @search.pop()
    :escape => @search.clear()
    :enter => {
      caller = desk.district.search(@search).get(@caller_row else return) else return
      (@form, @notice, @search) = (Form.new(caller.source, desk.count.candidates), none, "")
    }
    else => {
      rows = desk.district.search(@search).size
      @caller_row = if @caller_row is some(row) { moved(row, rows, key) } else { 0 }
      return
    }
  }

  @caller_row = if @search.is_blank() { none } else { 0 }
}

fn moved(row: Size, rows: Size, key: Key) -> Size {
  wanted: Int = match key {
    :up => row - 1
    :down => row + 1
    :page_up => row - 10
    :page_down => row + 10
    :home => 0
    :end => rows - 1
    else => row
  }

  max(min(wanted, rows - 1), 0)
}
