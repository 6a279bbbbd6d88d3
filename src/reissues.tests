import ./helpers { period, reading, reissue, withdrawn_bill }

const term = period(1, 9)

test "the latest version of a bill replaces the rest, whether it's higher or lower" {
  latest = reissue(1, 3, each(2400, 3200), issued: 370)
  var given: List<Reading> = [
    reissue(1, 3, 2900, issued: 4),
    latest,
    reading(1, 3, 2500),
    reissue(1, 3, 3100, issued: 365),
  ]
  if each(false, true) { given.reverse() }

  expect readings_that_count(given, term) == [latest]
}

test "a reading with no date of issue is earlier than any that has one" {
  dated = reissue(1, 3, 2600, issued: each(-700_000, 2, 2_000_000))
  expect readings_that_count([dated, reading(1, 3, 2500)], term) == [dated]
}

test "a tie between readings that are both replaced does no harm" {
  latest = reissue(1, 3, 2700, issued: 9)
  tied = each(reading(1, 3, 2500), reissue(1, 3, 2500, issued: 8))
  expect readings_that_count([tied, latest, tied], term) == [latest]
}

test "a figure and a null that tie for the latest both count" {
  tied: List<Reading> = [reissue(1, 3, 2700, issued: 9), reissue(1, 3, none, issued: 9)]
  expect readings_that_count([reading(1, 3, 2500)] + tied, term) == tied
}

test "a reading with other dates replaces nothing" {
  (from, to) = each((1, 2), (2, 3), (0, 4), (4, 6))
  given: List<Reading> = [reading(1, 3, 2500), reissue(from, to, none, issued: 9)]
  expect readings_that_count(given, term) == given
}

test "a figure replaces a null that was issued before it" {
  arrived = reissue(1, 3, 2700, issued: 9)
  expect readings_that_count([reading(1, 3, none), arrived, reissue(1, 3, none, issued: 8)], term)
    == [arrived]
}

test "a bill's last figure still counts when a null withdraws it" {
  last = reissue(1, 3, 3200, issued: 8)
  null = reissue(1, 3, none, issued: 9)
  expect readings_that_count([reading(1, 3, 3900), last, null], term) == [last, null]
}

test "withdrawn figures that tie both count" {
  null = reissue(1, 3, none, issued: 9)
  given: List<Reading> = [reading(1, 3, 3200), reading(1, 3, each(3200, 3300)), null]
  expect readings_that_count(given, term) == given
}

test "a withdrawn figure gives way neither to one that overlaps it, nor to its neighbors" {
  (from, to) = each((3, 4), (5, 5), (6, 7), (3, 7), (3, 3), (7, 7))
  given = withdrawn_bill(4, 6, 3200) + [reading(8, 9, 1), reading(from, to, 1), reading(1, 2, 1)]
  expect readings_that_count(given, term) == given
}

test "a withdrawn figure counts only if it has a day in the term" {
  inside = each(withdrawn_bill(-1, 1, 3200), withdrawn_bill(9, 11, 3200))
  expect readings_that_count(inside, term) == inside

  outside = each(withdrawn_bill(-1, 0, 3200), withdrawn_bill(10, 11, 3200))
  expect readings_that_count(outside, term) == [outside[1]]
}

test "only figures from the day of a bill's latest null or later rebill it" {
  old_bill = withdrawn_bill(1, 3, 3200) + [reissue(1, 3, none, issued: 40)]
  rest = reissue(2, 3, 1600, issued: 90)
  prompt: List<Reading> = [reissue(1, 1, 800, issued: each(60, 61, 2_000_000)), rest]
  expect readings_that_count(old_bill + prompt, term) == prompt

  early: List<Reading> = [each(reissue(1, 1, 800, issued: 59), reading(1, 1, 800)), rest]
  expect readings_that_count(old_bill + early, term) == withdrawn_bill(1, 3, 3200) + early
}

test "a bill isn't rebilled while any day has no new figure, even outside the term" {
  gap = each(0..=3)
  given = withdrawn_bill(0, 3, 3200)
    + List.filled_by(4, at => reissue(at, at, if at == gap { none } else { 800 }, issued: 90))
  expect readings_that_count(given, term) == given
}

test "a bill stays rebilled when a new figure is withdrawn, even outside the term" {
  inside = reissue(1, 3, 2400, issued: 90)
  null = reissue(-2, 0, none, issued: 120)
  given = withdrawn_bill(0, 3, 3200) + [inside, reissue(-2, 0, 800, issued: 90), null]
  expect readings_that_count(given, term) == [inside, null]
}

test "a figure that ties with its null isn't withdrawn, and so can't be rebilled" {
  given: List<Reading> = [
    reissue(1, 3, 3200, issued: 9),
    reissue(1, 3, none, issued: 9),
    reissue(1, 4, 1, issued: 90),
  ]
  expect readings_that_count(given, term) == given
}
