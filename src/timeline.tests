test "a value lasts until the next is set" {
  var line = empty<Int>()
  line.set(10, 1)
  line.set(20, none)
  line.set(30, 3)
  expect line.stretch(0, 99) == (none, 10)
  expect line.stretch(each(10, 19), 99) == (some(1), 20)
  expect line.stretch(10, 15) == (some(1), 15)
  expect line.stretch(20, 99) == (none, 30)
  expect line.stretch(30, 99) == (some(3), 99)
}

test "setting a value replaces what followed, and keeps what came before" {
  var line = empty<Int>()
  line.set(10, 1)
  line.set(20, 2)
  line.set(30, 3)
  line.set(20, 4)
  expect line.stretch(10, 99) == (some(1), 20)
  expect line.stretch(20, 99) == (some(4), 99)
}

test "a walk finds the same stretch, wherever it had got to" {
  var line = empty<Int>()
  for value in 1..=3 { line.set(10 * value, value) }

  from: Minute = each(9, 10, 19, 20, 29, 30)
  var next: Size = each(0..5)
  expect line.next_stretch(from, 99, edit next).0 == line.value_at(from)
  expect next == from / 10
}
