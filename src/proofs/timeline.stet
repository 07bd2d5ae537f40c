part of timeline

// What the clock reads at `time`.
spec fn passed(all: [Span], time: Int) -> Int {
  claim result >= 0

  all.sum(span => max(min(span.end, time) - span.start, 0))
}

proof fn passed_between(all: [Span], from: Int, to: Int) {
  require are_apart(all)
  claim if from <= to {
    passed(all, to) == passed(all, from) + minutes_covered(all, from, to)
  }

  if from <= to { spans.parts_add_up(all, from, to) }
}

proof fn passed_is_bounded(all: [Span], totals: [Int], time: Int) {
  require are_totals(all, totals)
  claim passed(all, time) <= totals[all.size]
}

// The spans before `at` are over at `time`, and those after it haven't started.
proof fn passed_at(all: [Span], totals: [Int], at: Int, time: Int) {
  require are_apart(all), are_totals(all, totals), 0 <= at <= all.size
  require at == 0 or all[at - 1].end <= time, at == all.size or time <= all[at].end
  claim passed(all, time)
    == totals[at] + if at < all.size { max(time - all[at].start, 0) } else { 0 }

  prove passed(all[..at], time) == totals[at]
}

// Whether there's enough time after `time`, or before it, shows in what the clock reads.
proof fn readings(clock: Timeline, time: Int, minutes: Int) {
  require minutes > 0
  claim passed(clock.spans, time) <= clock.totals[clock.spans.size]
  claim every other: Int {
    0 <= passed(clock.spans, other) <= clock.totals[clock.spans.size]
      and clock.has_time(time, other, minutes)
        == (passed(clock.spans, other) >= passed(clock.spans, time) + minutes)
      and clock.has_time(other, time, minutes)
        == (passed(clock.spans, other) <= passed(clock.spans, time) - minutes)
  } by {
    passed_is_bounded(clock.spans, clock.totals, other)
    passed_between(clock.spans, time, other)
  }
}

// When the clock first reads `target`, which it does in the span at `at`.
proof fn reading_in_span(clock: Timeline, at: Int, target: Int) {
  require 0 <= at < clock.spans.size, clock.totals[at] < target <= clock.totals[at + 1]
  claim every time: Int {
    (passed(clock.spans, time) >= target)
      == (time >= clock.spans[at].start + target - clock.totals[at])
  } by {
    first = clock.spans[at].start + target - clock.totals[at]
    passed_at(clock.spans, clock.totals, at, first)
  }
}
