test "a reader gets the very next events, or is told that it can't" {
  count = each(0..=6)
  seen = each(0..=7)
  var journal = Journal.new(3)
  for number in 1..=count { journal.add("e{number}") }

  expect journal.latest == count
  if seen > count {
    expect journal.since(seen, 2) fails :no_such_event
  } else if count - seen > 3 {
    expect journal.since(seen, 2) fails :events_dropped
  } else {
    expected = [seen + 1, seen + 2].filter(number => number <= count)
    expect journal.since(seen, 2) == expected.map(number => "{number} e{number}")
  }
}
