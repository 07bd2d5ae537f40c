// Lists the blocks that could come next in a gap, in the order to try them.
import ./draft { Draft }
import ./spans { Span }
import ./week { Block }

// How one attempt at a plan chooses its blocks.
pub data Policy {
  // The task with the lowest rank is the best.
  ranks: List<Int>,
  // If there's one, every multiple of it is tried as a length, and not just the likely ones.
  length_step: Int? = none,
  order: Order = :best_first,
}

// With :longest_first, blocks go by their start and then their length, and ranks only break ties.
pub type Order = best_first | longest_first

// A task that fits in the gap, from `start` until `latest_end`.
data Candidate { task: Size, start: Int, latest_end: Int, warm_up: Int, minimum: Int, left: Int }

// Only this many tasks compete for a block by their rank, and as many again by their deadline and
// by their start, so that a long task file doesn't make each step slow.
pub const shortlist_size = 6

// Only a task's last few blocks are looked ahead to, so that a large task doesn't make each step
// slow.
const max_blocks_ahead = 3

// `room` is the part of a gap that's still ahead.
pub fn next_blocks(draft: Draft, room: Span, policy: Policy) -> List<Block> {
  fitting = draft.by_deadline.filter_map(task => candidate_in(draft, room, task))
  if fitting.is_empty() { return [] }

  // Among equals, the largest task that can be finished here goes first, since a split costs a
  // warm-up.
  ranked =
    fitting.sorted_by(candidate => (policy.ranks[candidate.task], -candidate.finishing_work()))
  candidates = shortlist(draft, ranked, fitting)

  var blocks = longest_blocks(candidates, ranked, room)
  for edit block in blocks { block.work = work_that_strands_nothing(draft, block) }

  // A shorter block can be what leaves time for another task.
  if policy.length_step is some(step) {
    add_every_length(edit blocks, candidates, room, step)
  } else {
    add_handovers(edit blocks, candidates)
  }

  if policy.order is :longest_first { blocks.sort_by(block => (block.start, -block.work)) }
  blocks
}

// Each candidate's longest block, after any that could fill the wait for it. If the best task isn't
// ready yet, the blocks that stop in time for it come before those that run on.
fn longest_blocks(candidates: [Candidate], ranked: [Candidate], room: Span) -> List<Block> {
  best = ranked[0]
  var blocks = List<Block>()
  add_new(edit blocks, first_in_wait(ranked, room.start, best.start))
  for end in [best.start, room.end] {
    for candidate in candidates {
      block = candidate.longest_until(end) else continue

      // Taking a block gives up the time before it, so anything that can use that is tried first.
      add_new(edit blocks, first_in_wait(ranked, room.start, block.start))
      add_new(edit blocks, block)
    }
  }

  blocks
}

// Adds each candidate's shorter blocks, from its minimum upward.
fn add_every_length(edit blocks: List<Block>, candidates: [Candidate], room: Span, step: Int) {
  for candidate in candidates {
    longest = candidate.longest_until(room.end) else panic("a candidate fits in the room")
    for work in candidate.minimum..longest.work by step {
      if work <= candidate.left - candidate.minimum { blocks.push(Block { ..longest, work }) }
    }
  }
}

// Adds the blocks that end just in time for another candidate to take over.
fn add_handovers(edit blocks: List<Block>, candidates: [Candidate]) {
  for candidate in candidates {
    for other in candidates {
      if other.task == candidate.task { continue }
      for end in other.handover_times() { add_new(edit blocks, candidate.longest_until(end)) }
    }
  }
}

// A wait goes to the best of all the tasks that fit it, any wait for that one to the best that fits
// there, and so on. Returns the earliest of those blocks.
fn first_in_wait(ranked: [Candidate], start: Int, end: Int) -> Block? {
  var first: Block? = none, until = end
  for candidate in ranked {
    if until == start { break }
    first = candidate.longest_until(until) else continue
    until = candidate.start
  }

  first
}

// If the later gaps can't hold the rest of the task, leaving more of it can help, since that allows
// one more block. Otherwise the search would only find out at the deadline, too late to back up.
fn work_that_strands_nothing(draft: Draft, block: Block) -> Int {
  (left, minimum) = (draft.left[block.task], draft.tasks[block.task].minimum)
  rest = left - block.work
  shorter = left - (rest / minimum + 1) * minimum
  if shorter < minimum or rest / minimum > max_blocks_ahead { return block.work }
  if draft.can_hold(block.task, rest, block.end()) { block.work } else { shorter }
}

fn add_new(edit blocks: List<Block>, block: Block?) {
  if block is some(found) and not blocks.has(found) { blocks.push(found) }
}

// `fitting` has the same tasks as `ranked`, in order of their deadlines.
fn shortlist(draft: Draft, ranked: [Candidate], fitting: [Candidate]) -> List<Candidate> {
  var chosen = copy ranked.first_items(shortlist_size)

  // If focus work takes up those places, its groundwork still comes before an urgent chore.
  ordinary = ranked.first_where(candidate => not draft.tasks[candidate.task].needs_focus)
  if ordinary is some(next) and draft.is_groundwork[next.task] { chosen.push_unique(next) }
  for urgent in fitting.first_items(shortlist_size) { chosen.push_unique(urgent) }
  for early in ever_sooner(fitting).last_items(shortlist_size) { chosen.push_unique(early) }
  chosen
}

// The tasks that can start sooner than all that are more urgent. One may have to go first, however
// many of those there are.
fn ever_sooner(fitting: [Candidate]) -> List<Candidate> {
  var sooner = List<Candidate>()
  for candidate in fitting {
    if candidate.start < (sooner.last()?.start else Int.max_value()) { sooner.push(candidate) }
  }

  sooner
}

fn candidate_in(draft: Draft, room: Span, task: Int) -> Candidate? {
  if draft.left[task] == 0 { return none }

  // One longer block would be better than two in a row.
  if draft.would_extend(task, room.start) { return none }

  candidate = Candidate {
    task,
    start: max(room.start, try draft.ready_at(task)),
    latest_end: min(room.end, draft.windows[task].end),
    warm_up: draft.next_warm_up(task),
    minimum: draft.tasks[task].minimum,
    left: draft.left[task],
  }

  _ = try candidate.longest_until(room.end)
  candidate
}

// Returns the longest block that's over by `end`. It leaves none of the task, or enough for a
// block.
fn Candidate.longest_until(self, end: Int) -> Block? {
  time = min(end, @latest_end) - @start - @warm_up
  work = if @left <= time { @left } else { min(time, @left - @minimum) }
  if work < @minimum { return none }
  Block { task: @task, start: @start, warm_up: @warm_up, work }
}

// Returns 0 if the task can't be finished in this room.
fn Candidate.finishing_work(self) -> Int {
  if @start + @warm_up + @left <= @latest_end { @left } else { 0 }
}

// The last times at which this task could take over, to finish or to get in one block.
fn Candidate.handover_times(self) -> [Int; 2] {
  [@latest_end - @warm_up - @left, @latest_end - @warm_up - @minimum]
}
