// What one clerk is doing, and where each key goes. It only reads the desk, and asks for changes by
// returning a Request.
import extra/tui { Key }
import ./desk { Call, Desk, Request }
import ./form { Form }

pub type Notice = saved(Call) | failed(Text) | dropped

pub data App {
  // The code or name that's being typed, and the chosen row of what it finds.
  search: Text = "",
  caller_row: Size = 0,
  form: Form? = none,
  notice: Notice? = none,
}

pub fn App.press(edit self, key: Key, desk: Desk) -> Request? {
  if edit @form is some(form) {
    match form.press(key, desk) {
      :open => {}
      :abandoned => (@form, @notice) = (none, :dropped)
      :finished(request) => return request
    }
  } else {
    @pick_caller(key, desk)
  }

  none
}

pub fn App.saved(edit self, take call: Call) {
  @form = none
  @notice = :saved(call)
}

// The form stays open, so the figures needn't be asked for again.
pub fn App.failed(edit self, reason: Str) { @notice = :failed(reason) }

fn App.pick_caller(edit self, key: Key, desk: Desk) {
  match key {
    :char(char) => {
      @search.push_char(char)
      @caller_row = 0
    }
    :backspace => {
      _ = @search.pop()
      @caller_row = 0
    }
    :escape => (@search, @caller_row) = ("", 0)
    :enter => if desk.district.search(@search).get(@caller_row) is some(caller) {
      @form = Form.new(caller.source, desk.count.candidates)
      (@search, @caller_row, @notice) = ("", 0, none)
    }
    else => @caller_row = moved(@caller_row, desk.district.search(@search).size, key)
  }
}

fn moved(row: Size, rows: Size, key: Key) -> Size {
  wanted: Int = match key {
    :up => row - 1
    :down => row + 1
    :page_up => row - 10
    :page_down => row + 10
    :home => 0
    :end => rows - 1
    else => row
  }

  max(min(wanted, rows - 1), 0)
}
