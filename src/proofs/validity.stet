part of validity

pub proof fn some_stay_apart(blocks: [Block], is_kept: fn(Block) -> Bool) {
  require are_apart(blocks)
  claim are_apart(blocks.filter(is_kept))
  decreases blocks.size

  if blocks.size > 0 { some_stay_apart(blocks[..blocks.size - 1], is_kept) }
}

proof fn first_block_waits_longest(week: Week, blocks: [Block], later: Int, earlier: Int) {
  require are_apart(blocks), every block in blocks { is_sound(week, block) }
  require blocks_of(blocks, later).size > 0, 0 <= earlier < week.tasks.size
  claim waits_for(week, blocks, later, earlier) == is_done(
    week,
    week.tasks[earlier],
    blocks_of(blocks, earlier),
    blocks_of(blocks, later)[0].start,
  )

  some_stay_apart(blocks, block => block.task == later)
  first = blocks_of(blocks, later)[0]
  prove every block in blocks_of(blocks, later) { first.start <= block.start }
  prove every block in blocks_of(blocks, later) {
    every sent in blocks_of(blocks, earlier) {
      if week.is_reviewed(week.tasks[earlier], end_of(sent), first.start) {
        week.is_reviewed(week.tasks[earlier], end_of(sent), block.start)
      }
    }
  } by {
    spans.minutes_add_up(week.hours, end_of(sent), first.start, block.start)
  }
}
