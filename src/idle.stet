// Brings later work forward into the free time that a plan leaves empty.
//
// The search stops at the first plan that it finds, and may have backed up past some time that a
// task could use. Work only moves earlier here, so no deadline or later task can suffer.
import ./draft { Draft }
import ./spans { Span }
import ./week { Block, Task, Week }

// One pass through a plan in order of time. The draft has the blocks that are behind it.
type Sweep { draft: Draft, ahead: List<Block> }

// A new block, and what it leaves of those at some positions in `ahead`, which may be no work.
data Move { block: Block, leaves: List<(Int, Block)> }

// A task's first block, at a position in `ahead`, as it would be with another in front of it. It
// then has a warm-up, and `displaced` is the work that this leaves no room for.
data Overtaken { at: Int, block: Block, displaced: Int }

// The plan has to be valid. In the result, no block or part of one could move to empty time that's
// earlier, unless that added at least as much warm-up as the work that it moved.
pub fn fill(week: Week, take plan: List<Block>) -> List<Block> {
  var sweep = Sweep { draft: Draft(week), ahead: plan }

  // A move changes the lengths of blocks, so they may now suit some time that's been passed.
  while sweep.run() {
    sweep.ahead = sweep.draft.blocks
    sweep.draft.keep_first(0)
  }

  sweep.draft.blocks
}

// Returns whether anything moved.
fn Sweep.run(edit self) -> Bool {
  var has_moved = false
  for gap in copy @draft.clocks.free.spans {
    var now = gap.start
    while now < gap.end and @ahead.first() is some(next) {
      empty = Span { start: now, end: min(next.start, gap.end) }
      if next.start == now {
        now = @pass_block()
      } else if @best_move(empty) is some(move) {
        @make(move)
        has_moved = true
      } else {
        now = empty.end
      }
    }
  }

  has_moved
}

// Puts the next block in the draft, joined to any that it extends, and returns when it ends.
fn Sweep.pass_block(edit self) -> Int {
  var block = @ahead.remove(0)
  if @draft.would_extend(block.task, block.start) {
    last = @draft.blocks.size - 1
    block = Block { ..@draft.blocks[last], work: @draft.blocks[last].work + block.work }
    @draft.keep_first(last)
  }

  @draft.add(block)
  block.end()
}

fn Sweep.make(edit self, move: Move) {
  for (at, rest) in move.leaves { @ahead[at] = rest }
  @ahead.retain(block => block.work > 0)
  @ahead.insert(0, move.block)
}

// As in the search, focus work goes first, then its groundwork, and then the most urgent task.
// Among equals, a whole block goes before part of one, and then the largest.
fn Sweep.best_move(self, empty: Span) -> Move? {
  moves = List.filled_by(@ahead.size, at => at).filter_map(at => @move_to(empty, at))
  moves.min_by(move => {
    Block { task, work, .. } = move.block
    (
      not @draft.tasks[task].needs_focus,
      not @draft.is_groundwork[task],
      @draft.windows[task].end,
      move.leaves.all(((_, rest)) => rest.work > 0),
      -work,
    )
  })
}

// Moves as much of the block at this position as the empty time can take.
fn Sweep.move_to(self, empty: Span, at: Int) -> Move? {
  var source = @ahead[at]
  task = source.task
  start = max(empty.start, try @draft.ready_at(task))
  if start >= empty.end { return none }

  // Work that extends a block needs no warm-up or minimum of its own.
  (minimum, resuming) = (@draft.tasks[task].minimum, @draft.tasks[task].warm_up)
  extends = @draft.would_extend(task, start)
  warm_up = if extends { 0 } else { @draft.next_warm_up(task) }
  end = if source.start == empty.end { source.end() } else { empty.end }
  time = end - start - warm_up
  if time < minimum and not extends { return none }

  // Work that the task's first block can no longer hold joins the work to move.
  var leaves = List<(Int, Block)>()
  if not extends and @would_overtake_first(source) {
    first = try @overtaken_first(task)
    source.work += first.displaced
    leaves.push((first.at, first.block))
  }

  work = if source.work <= time { source.work } else { min(time, source.work - minimum) }
  adds_a_block = not extends and work < source.work
  if work == 0 or (adds_a_block and (work < minimum or work <= resuming)) { return none }
  leaves.push((at, Block { ..source, warm_up: resuming, work: source.work - work }))
  Move { block: Block { task, start, warm_up, work }, leaves }
}

// Whether work from this block would go ahead of its task's first, and so cost that one a warm-up.
// If the task's next block has no warm-up and this one has, the first is still to come.
fn Sweep.would_overtake_first(self, source: Block) -> Bool {
  @draft.next_warm_up(source.task) < source.warm_up
}

// It's none if the block would be left with less than the task's minimum.
fn Sweep.overtaken_first(self, task: Int) -> Overtaken? {
  at = @ahead.find_where(block => block.task == task) else panic("its first block is still to come")
  first = @ahead[at]
  free = @draft.clocks.free
  Task { minimum, warm_up, .. } = @draft.tasks[task]
  end = min(free.spans[free.position(first.start)].end, @ahead[at + 1].start)
  work = min(first.work, end - first.start - warm_up)
  if work < minimum { return none }
  Overtaken { at, block: Block { ..first, warm_up, work }, displaced: first.work - work }
}
