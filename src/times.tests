type Minute = Int where 0 <= it < 12

fn minutes(start: Int, end: Int) -> Span {
  Span { start: Moment.from_seconds(60 * start), end: Moment.from_seconds(60 * end) }
}

expect not minutes(0, 5).overlaps(minutes(5, 9)) and not minutes(5, 9).overlaps(minutes(0, 5))
expect minutes(0, 6).overlaps(minutes(5, 9)) and minutes(6, 7).overlaps(minutes(5, 9))

expect joined([minutes(7, 9), minutes(0, 3), minutes(3, 5), minutes(1, 2)])
  == [minutes(0, 5), minutes(7, 9)]

test "joined hours cover a span just when each of its minutes was offered" (
  given: [(Minute, Minute)],
  first: Minute,
  last: Minute,
) {
  offered = given.first_items(500).filter(((start, end)) => start < end)
  hours = joined(offered.map(((start, end)) => minutes(start, end)))
  (low, high) = (min(first, last), max(first, last))
  var is_offered = true
  for minute in low..=high {
    if not offered.any(((start, end)) => start <= minute < end) { is_offered = false }
  }

  expect covers(hours, minutes(low, high + 1)) == is_offered
}
