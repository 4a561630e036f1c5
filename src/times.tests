import ./fixtures { during }

type Minute = Int where 0 <= it < 12

expect not during(0, 5).overlaps(during(5, 9)) and not during(5, 9).overlaps(during(0, 5))
expect during(0, 6).overlaps(during(5, 9)) and during(6, 7).overlaps(during(5, 9))

expect joined([during(7, 9), during(0, 3), during(3, 5), during(1, 2)])
  == [during(0, 5), during(7, 9)]

test "joined hours cover a span just when each of its minutes was offered" (
  given: [(Minute, Minute)],
  first: Minute,
  last: Minute,
) {
  offered = given.first_items(500).filter(((start, end)) => start < end)
  hours = joined(offered.map(((start, end)) => during(start, end)))
  (low, high) = (min(first, last), max(first, last))
  var is_offered = true
  for minute in low..=high {
    if not offered.any(((start, end)) => start <= minute < end) { is_offered = false }
  }

  expect covers(hours, during(low, high + 1)) == is_offered
}
