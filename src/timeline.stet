// A clock that only runs during some spans, such as working hours or the gaps between meetings.
part proofs/timeline

import ./spans { Span, are_apart, covers, minutes_covered }

pub type Timeline { pub readonly spans: List<Span>, totals: List<Int> }
  claim are_apart(@spans)
  claim are_totals(@spans, @totals)

// `totals[i]` is the number of minutes in `spans[..i]`.
spec fn are_totals(all: [Span], totals: [Int]) -> Bool {
  totals.size == all.size + 1
    and totals[0] == 0
    and every i, span in all { totals[i + 1] == totals[i] + span.end - span.start }
}

// The clock runs for at least this many minutes between the two times.
pub spec fn Timeline.has_time(self, from: Int, to: Int, minutes: Int) -> Bool {
  from <= to and minutes_covered(@spans, from, to) >= minutes
}

pub fn Timeline.new(take spans: List<Span>) -> Timeline {
  proved require are_apart(spans)
  claim result.spans == old spans

  var totals: List<Int> = [0]
  for i, span in spans { totals.push(totals[i] + span.length()) }

  Timeline { spans, totals }
}

// Keeps only the spans that last at least `shortest` minutes.
pub fn Timeline.at_least(self, shortest: Int) -> Timeline {
  Timeline(@spans.filter(span => span.length() >= shortest))
}

// Returns the position of the first span that isn't over at `time`, or else the number of spans.
pub fn Timeline.position(self, time: Int) -> Int {
  claim 0 <= result <= @spans.size
  claim every i, span in @spans { (i < result) == (span.end <= time) }

  @spans.partition_point(span => span.end <= time)
}

pub fn Timeline.minutes_before(self, time: Int) -> Int {
  claim result == passed(@spans, time)

  at = @position(time)
  proof passed_at(@spans, @totals, at, time)
  if @spans.get(at) is some(span) and span.start < time { return @totals[at] + (time - span.start) }
  @totals[at]
}

// Returns the first time by which `minutes` have passed since `time`, or none if they never do.
pub fn Timeline.forward(self, time: Int, minutes: Int) -> Int? {
  proved require minutes >= 0
  claim every end: Int {
    @has_time(time, end, minutes) == (result is some(first) and first <= end)
  }

  if minutes == 0 { return time }
  target = @minutes_before(time) + minutes
  proof readings(self, time, minutes)
  at = @totals.partition_point(total => total < target)
  if at == @totals.size { return none }
  proof reading_in_span(self, at - 1, target)
  @spans[at - 1].end - (@totals[at] - target)
}

// Returns the last time that leaves `minutes` before `time`, or none if there is no such time.
pub fn Timeline.backward(self, time: Int, minutes: Int) -> Int? {
  proved require minutes >= 0
  claim every start: Int {
    @has_time(start, time, minutes) == (result is some(last) and start <= last)
  }

  if minutes == 0 { return time }
  target = @minutes_before(time) - minutes
  proof readings(self, time, minutes)
  if target < 0 { return none }
  at = @totals.partition_point(total => total <= target) - 1
  proof reading_in_span(self, at, target + 1)
  @spans[at].start + (target - @totals[at])
}

// Returns the parts of the spans that are inside `window`.
pub fn Timeline.within(self, window: Span) -> List<Span> {
  claim are_apart(result)
  claim every minute: Int {
    covers(result, minute) == (window.start <= minute < window.end and covers(@spans, minute))
  }

  first = @position(window.start)
  var parts = List<Span>()
  for at, span in @spans[first..] {
    invariant parts.size == at
    invariant every i, piece in parts {
      piece.start == max(@spans[first + i].start, window.start)
        and piece.end == min(@spans[first + i].end, window.end)
        and piece.start < piece.end
    }

    if not span.overlaps(window) { break }
    parts.push(Span { start: max(span.start, window.start), end: min(span.end, window.end) })
  }

  parts
}

pub fn Timeline.runs_in(self, window: Span) -> Bool {
  claim result == any minute: Int {
    window.start <= minute < window.end and covers(@spans, minute)
  }

  parts = @within(window)
  prove if parts.size > 0 { covers(parts, parts[0].start) }
  not parts.is_empty()
}

// Returns the minutes of `window` that come in pieces of at least `shortest`. Only the two ends of
// the window are tested, so the timeline has to come from `at_least(shortest)`.
pub fn Timeline.usable(self, window: Span, shortest: Int) -> Int {
  first = @position(window.start)
  past = @spans.partition_point(span => span.start < window.end)
  if first >= past { return 0 }
  head = @usable_part(first, window, shortest)
  if past == first + 1 { return head }
  head + (@totals[past - 1] - @totals[first + 1]) + @usable_part(past - 1, window, shortest)
}

fn Timeline.usable_part(self, at: Int, window: Span, shortest: Int) -> Int {
  minutes = @spans[at].shared_minutes(window)
  if minutes >= shortest { minutes } else { 0 }
}
