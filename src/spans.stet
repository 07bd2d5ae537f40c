// Spans of time, in whole minutes on the wall clock.
part proofs/spans

// It includes `start` and leaves out `end`, so two spans can touch without overlapping.
pub data Span { start: Int, end: Int } where start <= end

pub fn Span.length(self) -> Int { @end - @start }

pub fn Span.contains(self, other: Span) -> Bool { @start <= other.start and other.end <= @end }

pub fn Span.overlaps(self, other: Span) -> Bool { max(@start, other.start) < min(@end, other.end) }

pub fn Span.shared_minutes(self, other: Span) -> Int {
  max(min(@end, other.end) - max(@start, other.start), 0)
}

pub spec fn covers(spans: [Span], minute: Int) -> Bool {
  any span in spans { span.start <= minute < span.end }
}

// No span is empty, and each ends before the next starts.
pub spec fn are_apart(spans: [Span]) -> Bool {
  (every span in spans { span.start < span.end }) and every i in 0..spans.size {
    every j in 0..i { spans[j].end < spans[i].start }
  }
}

// Returns the same minutes in order, with spans that touch or overlap joined.
pub fn merged(spans: [Span]) -> List<Span> {
  claim are_apart(result)
  claim every minute: Int { covers(result, minute) == covers(spans, minute) }

  in_order = spans.sorted_by(span => span.start)
  var joined = List<Span>()
  for at, span in in_order {
    invariant every done in joined {
      every later in in_order[at..] { done.start <= later.start }
    }

    invariant every minute: Int { covers(joined, minute) == covers(in_order[..at], minute) }

    if span.start == span.end { continue }
    if joined.last() is some(last) and span.start <= last.end {
      joined[joined.size - 1] = Span { start: last.start, end: max(last.end, span.end) }
    } else {
      joined.push(span)
    }
  }

  joined
}

// Returns the minutes of `open` that aren't in `busy`, in order. Either may be in any order.
pub fn without(open: [Span], busy: [Span]) -> List<Span> {
  claim are_apart(result)
  claim every minute: Int {
    covers(result, minute) == (covers(open, minute) and not covers(busy, minute))
  }

  kept = merged(open)
  taken = merged(busy)
  var gaps = List<Span>(), next = 0
  for at, span in kept {
    invariant 0 <= next <= taken.size and are_apart(gaps)
    invariant if at < kept.size {
      every gap in gaps { gap.end < kept[at].start }
    }

    invariant if at < kept.size {
      every i in 0..next { taken[i].end <= kept[at].start }
    }

    var from = span.start
    while from < span.end {
      invariant every gap in gaps { gap.end <= from and (gap.end < from or from == span.end) }
      invariant every i in 0..next { taken[i].end <= from }
      invariant every minute: Int {
        covers(gaps, minute)
          == (minute < from and covers(kept, minute) and not covers(taken, minute))
      }

      if next == taken.size or taken[next].start >= span.end {
        gaps.push(Span { start: from, end: span.end })
        from = span.end
      } else if taken[next].end <= from {
        next += 1
      } else {
        if from < taken[next].start { gaps.push(Span { start: from, end: taken[next].start }) }
        from = min(taken[next].end, span.end)
      }
    }
  }

  gaps
}

// The same as `are_apart`, for code to test.
pub fn are_separate(spans: [Span]) -> Bool {
  claim result == are_apart(spans)

  for at, span in spans {
    if span.start == span.end or (at > 0 and span.start <= spans[at - 1].end) { return false }
  }

  true
}

pub spec fn minutes_covered(spans: [Span], from: Int, to: Int) -> Int {
  range_list(from, to).count(minute => covers(spans, minute))
}

pub spec fn shared(span: Span, from: Int, to: Int) -> Int {
  max(min(span.end, to) - max(span.start, from), 0)
}
