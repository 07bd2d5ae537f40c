part of week

pub proof fn Week.gaps_in_add_up(self, window: Span, gaps: [Span]) {
  require @has_gaps_in(window, gaps)
  claim gaps.sum(gap => gap.end - gap.start) == @free_minutes(window.start, window.end)

  prove every gap in gaps { window.start <= gap.start and gap.end <= window.end } by {
    prove spans.covers(gaps, gap.start) and spans.covers(gaps, gap.end - 1)
  }

  spans.parts_add_up(gaps, window.start, window.end)
}
