import ./fixtures { addition, correction, final_total, key_for, mill, naming, north, total, vale }
import ./reports { Tally }

fn outcome(keys: Str, source: Source = mill) -> Outcome {
  desk = Desk.new(vale())
  var form = Form.new(source, 3)
  for char in keys.chars {
    ending = form.press(key_for(char), desk)
    if ending is not :open { return ending }
  }

  :open
}

fn sent(keys: Str, source: Source = mill) -> Report? {
  if outcome(keys, source) is :finished(:submit(_, report)) { report } else { none }
}

test "a call is a kind, the figures in ballot order and a yes" {
  expect sent("t60\r30\r10\ry") == total([60, 30, 10])
  expect sent("a6 3 0 y") == addition([6, 3, 0])
  expect sent("t1,600 30 10 fy") == final_total([1600, 30, 10])
}

test "the kind is never assumed, and Enter doesn't skip the read-back" {
  expect outcome("60\r30\r10\ry") == :open
  expect outcome("t60\r30\r10\r\r\r") == :open
}

test "a blank is never taken for a zero" {
  expect sent("t6\r\r\r3\r1\ry") == total([6, 3, 1])
  expect outcome("t6\rv1\ry") == :open
  expect sent("t6\rv1\r3\r\ry") == total([6, 3, 1])
}

test "a figure can be rubbed out, or typed over after the read-back" {
  expect sent("t69<0 3<<<1 30 10 y") == total([61, 30, 10])
  expect sent("t60 30 10 n 35  y") == total([60, 35, 10])
  expect sent("t1234567890 0 0 y") == total([123456789, 0, 0])
}

test "a correction needs its own key after the read-back" {
  expect outcome("c6 3 1 yy\r") == :open
  expect outcome("c6 3 1 w") == :open
  expect outcome("c6 3 1 y!w") == :open
  expect sent("c6 3 1 yw") == correction(Tally { votes: [0, 0, 0] }, [6, 3, 1])
}

test "only a place's correction can be our mistake, and only after the read-back" {
  mended = Report { ..correction(Tally { votes: [0, 0, 0] }, [6, 3, 1]), is_our_mistake: true }
  expect sent("c6 3 1 ym") == mended
  expect outcome(each("c6 3 1 m", "c6 3 1 y!m", "t6 3 1 m")) == :open
  expect outcome("c6 3 1 ym", north) == :open and outcome("c6 3 1 yw", north) is :finished(_)
}

test "s swaps only a pair that looks swapped" {
  expect sent("t30 60 10 sy") == total([60, 30, 10])
  expect sent("t60 30 10 sy") == total([60, 30, 10])
}

test "the form offers no final addition, and no addition for an area" {
  expect sent("a6 3 1 fy") == addition([6, 3, 1])
  expect sent("tf6 3 1 ay") == addition([6, 3, 1])
  expect outcome("a6 3 1 y", north) == :open
}

test "Escape steps back, and then drops the call" {
  expect outcome("t6 3 1 !") == :open
  expect outcome("t6 3 1 !!") == :abandoned
}

test "p ticks an area's places, at the figures or at the read-back" {
  (list_keys, ticks) = each(
    ("p \r", "x-"),
    ("p^vv \r", "-x"),
    ("p aa\r", "xx"),
    ("pa \r", "-x"),
    ("pv \rp \r", "xx"),
    ("p \rp \r", "--"),
    ("p \rpa!", "x-"),
    ("pcfy9 \r", "x-"),
  )
  keys = each("t6{list_keys}0 30 10 y", "t60 30 10 {list_keys}y")
  expect sent(keys, north) == naming(ticks, total([60, 30, 10]))
}

test "p does nothing for a place, before the kind is chosen or once a correction is read back" {
  expect sent("tp6 3 1 py") == total([6, 3, 1])
  expect sent("pt6 3 1 y", north) == total([6, 3, 1])
  expect sent("c6 3 1 p \rypa\rw", north)
    == naming("x-", correction(Tally { votes: [0, 0, 0] }, [6, 3, 1]))
}

test "= moves on as Enter does, and its figure can be retyped" {
  expect sent("tv==6 v y") == Report { ..total([6, 0, 0]), same_rows: [1, 2] }
  expect outcome("tv==y") == :open
  expect sent("t9=^6 3 =y") == Report { ..total([6, 3, 0]), same_rows: [2] }
}
