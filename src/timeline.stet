// A clock that only runs during some spans, such as working hours or the gaps between meetings.
import ./spans { Span }

// `totals[i]` is the number of minutes in `spans[..i]`.
pub type Timeline { pub readonly spans: List<Span>, totals: List<Int> }

// The spans have to be in order, and not overlap.
pub fn Timeline.new(take spans: List<Span>) -> Timeline {
  var totals: List<Int> = [0]
  for i, span in spans { totals.push(totals[i] + span.length()) }
  Timeline { spans, totals }
}

// Keeps only the spans that last at least `shortest` minutes.
pub fn Timeline.at_least(self, shortest: Int) -> Timeline {
  Timeline(@spans.filter(span => span.length() >= shortest))
}

// Returns the position of the first span that isn't over at `time`, or else the number of spans.
pub fn Timeline.position(self, time: Int) -> Int {
  @spans.partition_point(span => span.end <= time)
}

pub fn Timeline.minutes_before(self, time: Int) -> Int {
  at = @position(time)
  if @spans.get(at) is some(span) and span.start < time { return @totals[at] + (time - span.start) }
  @totals[at]
}

// Returns the first time by which `minutes` have passed since `time`, or none if they never do.
pub fn Timeline.forward(self, time: Int, minutes: Int) -> Int? {
  if minutes == 0 { return time }
  target = @minutes_before(time) + minutes
  at = @totals.partition_point(total => total < target)
  if at == @totals.size { return none }
  @spans[at - 1].end - (@totals[at] - target)
}

// Returns the last time that leaves `minutes` before `time`, or none if there is no such time.
pub fn Timeline.backward(self, time: Int, minutes: Int) -> Int? {
  if minutes == 0 { return time }
  target = @minutes_before(time) - minutes
  if target < 0 { return none }
  at = @totals.partition_point(total => total <= target) - 1
  @spans[at].start + (target - @totals[at])
}

// Returns the parts of the spans that are inside `window`.
pub fn Timeline.within(self, window: Span) -> List<Span> {
  var parts = List<Span>()
  for span in @spans[@position(window.start)..] {
    if not span.overlaps(window) { break }
    parts.push(Span { start: max(span.start, window.start), end: min(span.end, window.end) })
  }

  parts
}

// Returns the minutes of `window` that come in pieces of at least `shortest`. Only the two ends of
// the window are tested, so the timeline has to come from `at_least(shortest)`.
pub fn Timeline.usable(self, window: Span, shortest: Int) -> Int {
  first = @position(window.start)
  past = @spans.partition_point(span => span.start < window.end)
  if first >= past { return 0 }
  head = @usable_part(first, window, shortest)
  if past == first + 1 { return head }
  head + (@totals[past - 1] - @totals[first + 1]) + @usable_part(past - 1, window, shortest)
}

fn Timeline.usable_part(self, at: Int, window: Span, shortest: Int) -> Int {
  minutes = @spans[at].shared_minutes(window)
  if minutes >= shortest { minutes } else { 0 }
}
