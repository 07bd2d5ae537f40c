part of spans

// Adding up the spans' parts of a window is the same as counting its minutes one by one.
pub proof fn parts_add_up(spans: [Span], from: Int, to: Int) {
  require are_apart(spans), from <= to
  claim spans.sum(span => shared(span, from, to)) == minutes_covered(spans, from, to)
  decreases spans.size

  if spans.last() is some(last) {
    rest = spans[..spans.size - 1]
    parts_add_up(rest, from, to)
    one_more_span(rest, last, from, to)
  }
}

proof fn one_more_span(spans: [Span], last: Span, from: Int, to: Int) {
  require from <= to, every span in spans { span.end <= last.start }
  claim minutes_covered(spans + [last], from, to)
    == minutes_covered(spans, from, to) + shared(last, from, to)
  decreases to - from

  if from < to { one_more_span(spans, last, from, to - 1) }
}

// Spans that are apart never touch, so a run of their minutes is all in one of them.
pub proof fn run_is_in_one_span(spans: [Span], from: Int, to: Int) {
  require are_apart(spans), from < to, every minute in from..to { covers(spans, minute) }
  claim any span in spans { span.start <= from and to <= span.end }

  prove every span in spans { not covers(spans, span.end) }
}

pub proof fn minutes_add_up(spans: [Span], from: Int, middle: Int, to: Int) {
  require from <= middle <= to
  claim minutes_covered(spans, from, to)
    == minutes_covered(spans, from, middle) + minutes_covered(spans, middle, to)
}
