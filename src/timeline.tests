import ./spans

type Small = Int where 0 <= it <= 12

fn timeline_of(minutes: [Small]) -> Timeline {
  Timeline(spans.merged(minutes.map(minute => Span { start: minute, end: minute + 1 })))
}

fn count_between(minutes: [Small], from: Int, to: Int) -> Int {
  Set.of(minutes).count(minute => from <= minute < to)
}

test "a timeline agrees with counting minutes" (minutes: List<Small>, time: Small, wait: Small) {
  timeline = timeline_of(minutes)
  expect timeline.minutes_before(time) == count_between(minutes, 0, time)
  expect timeline.within(Span { start: time, end: time + wait }).sum(part => part.length())
    == count_between(minutes, time, time + wait)

  var first: Int? = none, last: Int? = none
  for end in reverse time..14 {
    if count_between(minutes, time, end) >= wait { first = end }
  }

  for start in 0..=time {
    if count_between(minutes, start, time) >= wait { last = start }
  }

  expect timeline.forward(time, wait) == first
  expect timeline.backward(time, wait) == last
}

test "short spans can be left out" {
  expect timeline_of([1, 3, 4]).at_least(2).spans == [Span { start: 3, end: 5 }]
}

test "usable minutes leave out the pieces that are too short" (
  minutes: List<Small>,
  a: Small,
  b: Small,
) {
  shortest = each(1..4)
  window = Span { start: min(a, b), end: max(a, b) }
  pieces = timeline_of(minutes).within(window).map(piece => piece.length())
  long = timeline_of(minutes).at_least(shortest)
  expect long.usable(window, shortest) == pieces.filter(length => length >= shortest).sum()
}

test "a short window in the middle of a long span isn't usable" {
  expect timeline_of([9, 10, 11]).usable(Span { start: 10, end: 11 }, 2) == 0
}
