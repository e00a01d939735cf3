// Holds an order as a list of runs, and moves jobs from run to run without breaking any limit. The
// work depends on the number of runs, and not on how long they are.

part proofs/run_list

import ./cost_table { CostTable }
import ./jobs { Job, fits, fits_so_far, is_narrowed, is_queue }
import ./rules { Cost }

// A move passes at most this many runs, so that a sweep takes linear time.
pub const max_runs_passed = 32

// The jobs are kept in slots, by kind and then by their original order, so a run is a range of
// slots. A job's shift is its place less its slot, and is the same for a whole run. Neither bound
// on the shift ever falls from one job of a kind to the next.
type Slot {
  index: Int,
  min_shift: Int,
  max_shift: Int,
  kind: ProofOnly<Int>,
  // The sum of the indexes up to and including this slot's. It's only used for differences, so it
  // may wrap, which takes billions of jobs.
  index_total: Int = 0,
}

type Run { kind: Int, start: Int, end: Int }

fn Run.size(self) -> Int { @end - @start }

// An order, as its runs from last to first. Neighbors have different kinds.
pub type RunList { runs: List<Run> }

// The slots of one queue. `mirrored` is the same queue seen from its far end.
pub type Slots { forward: List<Slot>, mirrored: List<Slot> }
  claim are_slots(@forward) and are_slots(@mirrored)
  claim are_mirrors(@forward, @mirrored) and are_mirrors(@mirrored, @forward)

// The slots hold these jobs, and their shifts are limited as the jobs' places are.
pub spec fn Slots.are_for(self, jobs: [Job]) -> Bool { hold_jobs(@forward, jobs) }

// The list has each slot once, within its limits, and has the slots of one kind in order.
pub spec fn RunList.is_in(self, slots: Slots) -> Bool { is_whole(slots.forward, @runs) }

// Moves the last `size` jobs of a run to just after `rest[behind]`.
type Move { size: Int, behind: Int }

// In the mirror image of an order, each switch is really made the other way. The functions that
// take this are inline, so that each direction gets code of its own.
type Direction = forward | backward

// Decides which moves are made.
pub trait Judge {
  // Chooses how many of a run's jobs to try to move, from 1 to all of them.
  piece_size(edit self, run_size: Int) -> Int
    require run_size >= 1
    claim 1 <= result <= run_size

  // Of a piece's moves, the one with the lowest score is made, unless that's above 0. A move
  // that's homeward lowers the sum of the squares of how far the jobs are from where they began.
  score(edit self, cost_change: i128, is_homeward: Bool) -> F64
}

internal fn of(jobs: [Job], order: [Int]) -> (Slots, RunList) {
  proved require is_queue(jobs), is_narrowed(jobs), fits(jobs, order)
  claim never panics
  claim result.0.are_for(jobs) and result.1.is_in(result.0)

  slots = slots_of(jobs)
  spec forward = slots.forward
  slot_of = slot_of_each_job(slots.forward, jobs)
  var runs = List<Run>()
  for place, index in reverse order {
    invariant is_tail(forward, runs) and length(runs) == jobs.size - place
    invariant every run in runs {
      every before in 0..place {
        if jobs[order[before]].kind == run.kind { slot_of[order[before]] < run.start }
      }
    }

    run = Run { kind: jobs[index].kind, start: slot_of[index], end: slot_of[index] + 1 }
    put_first(edit runs, run)
  }

  (slots, RunList { runs })
}

fn slots_of(jobs: [Job]) -> Slots {
  proved require is_queue(jobs), is_narrowed(jobs)
  claim never panics
  claim result.are_for(jobs)

  by_kind = jobs.sorted_by(job => job.kind)
  proof shifts_never_fall(jobs, by_kind)
  forward = List.filled_by(jobs.size, at => slot_for(by_kind[at], at))
  mirrored = forward.reversed().map(slot => Slot {
    index: jobs.size - 1 - slot.index,
    min_shift: -slot.max_shift,
    max_shift: -slot.min_shift,
    kind: slot.kind,
  })

  Slots { forward: with_totals(forward), mirrored: with_totals(mirrored) }
}

fn slot_for(job: Job, at: Int) -> Slot {
  Slot {
    index: job.index,
    min_shift: job.earliest - at,
    max_shift: job.latest - at,
    kind: proof_only(job.kind),
  }
}

fn slot_of_each_job(forward: [Slot], jobs: [Job]) -> List<Int> {
  proved require are_slots(forward), hold_jobs(forward, jobs)
  claim never panics
  claim result.size == jobs.size
  claim every index, at in result { 0 <= at < forward.size and forward[at].index == index }

  var slot_of = List.filled(jobs.size, 0)
  for at, slot in forward { slot_of[slot.index] = at }

  proof pigeonhole_in_range(forward, slot => slot.index, 0, jobs.size)
  slot_of
}

fn with_totals(take slots: List<Slot>) -> List<Slot> {
  claim result.size == slots.size
  claim every at, slot in result {
    identical(slot, Slot { ..slots[at], index_total: slot.index_total })
  }

  var totaled = take slots, total = 0
  for edit slot in totaled {
    total = total +% slot.index
    slot.index_total = total
  }

  totaled
}

// The range can't be empty.
fn index_sum(slots: [Slot], start: Int, end: Int) -> Int {
  slots[end - 1].index_total -% slots[start].index_total +% slots[start].index
}

internal fn RunList.order(self, slots: Slots) -> List<Int> {
  proved require @is_in(slots)
  claim never panics
  claim is_listing(slots, result)

  spec forward = slots.forward
  spec var listed = List<Int>()
  var order = List<Int>()
  for at, run in reverse @runs {
    invariant order.size == forward.size - length(@runs[..at])
    invariant lists(forward, listed, order)
    invariant every slot in listed {
      every later in 0..at {
        if forward[slot].kind == @runs[later].kind { slot < @runs[later].start }
      }
    }

    for slot in run.start..run.end {
      invariant every other in listed {
        if forward[other].kind == run.kind { other < slot }
      }

      order.push(slots.forward[slot].index)
      spec listed = listed + [slot]
    }
  }

  order
}

// The order fits whatever jobs the slots are for.
pub spec fn is_listing(slots: Slots, order: [Int]) -> Bool {
  every jobs: List<Job> {
    if slots.are_for(jobs) { fits(jobs, order) }
  }
}

pub fn RunList.run_count(self) -> Int { @runs.size }

pub fn RunList.switch_costs(self, table: CostTable, cost: pure fn(Int, Int) -> Cost) -> List<Cost> {
  List.filled_by(
    max(@runs.size - 1, 0),
    at => table.get_or_ask(@runs[at + 1].kind, @runs[at].kind, cost),
  )
}

// Offers the judge moves of the end of each run to a later place, and then of the start of each run
// to an earlier one.
internal fn RunList.stir(
  edit self,
  slots: Slots,
  table: CostTable,
  cost: pure fn(Int, Int) -> Cost,
  edit judge: any Judge,
) {
  proved require @is_in(slots)
  claim never panics
  claim terminates
  claim @is_in(slots)

  mirrored = sweep(
    @runs.take(),
    :forward,
    slots.forward,
    proof_only(slots.mirrored),
    table,
    cost,
    edit judge,
  )
  @runs =
    sweep(mirrored, :backward, slots.mirrored, proof_only(slots.forward), table, cost, edit judge)
}

// Only moves jobs later. It returns the mirror image of the new order, so a second sweep moves jobs
// earlier, and turns the order back around.
inline fn sweep(
  take runs: List<Run>,
  direction: Direction,
  slots: [Slot],
  mirrored: ProofOnly<List<Slot>>,
  table: CostTable,
  cost: pure fn(Int, Int) -> Cost,
  edit judge: any Judge,
) -> List<Run> {
  proved require are_slots(slots), are_mirrors(slots, mirrored), is_whole(slots, runs)
  claim never panics
  claim terminates
  claim is_whole(mirrored, result)

  var rest = take runs, done = List<Run>(), place = 0
  while not rest.is_empty() {
    invariant is_tail(slots, rest) and is_tail(mirrored, done)
    invariant length(done) == place and length(rest) == slots.size - place
    invariant comes_before(done, rest, slots.size)
    decreases length(rest)

    spec unswept = rest
    run = pop_first(edit rest)
    proof pop_keeps_tail(slots, unswept, rest, run)
    if table.is_large() { prefetch(table, rest) }
    var kept = copy run
    if best_move(run, place, done.last()?.kind, rest, direction, slots, table, cost, edit judge)
        is some(move) {
      kept.end -= move.size
      piece = Run { ..run, start: kept.end }
      spec unmoved = rest
      insert_behind(edit rest, move.behind, piece)
      proof insert_keeps_tail(slots, unmoved, rest, move.behind, piece)
      prove comes_before(done, rest, slots.size)

      // If a whole run has moved, the next one stays put. Otherwise two could take turns forever.
      if kept.size() == 0 {
        spec moved = rest
        kept = pop_first(edit rest)
        proof pop_keeps_tail(slots, moved, rest, kept)
      }
    }

    prove run_fits(slots, kept, place)
    prove comes_before(done, rest, slots.size) and comes_before(done, [kept], slots.size)
    image = Run { ..kept, start: slots.size - kept.end, end: slots.size - kept.start }
    proof image_fits(slots, mirrored, kept, image, place)
    spec shorter = done
    put_first(edit done, image)
    proof first_keeps_tail(mirrored, shorter, done, image)
    place += kept.size()
  }

  done
}

// Loads the switches that the next run's moves will need.
inline fn prefetch(table: CostTable, rest: [Run]) {
  next = rest.last() else return
  for other in rest.last_items(max_runs_passed + 2) { table.prefetch(next.kind, other.kind) }
}

// `run` starts at `place`, follows the kind `before`, and is followed by `rest`, from last to
// first.
inline fn best_move(
  run: Run,
  place: Int,
  before: Int?,
  rest: [Run],
  direction: Direction,
  slots: [Slot],
  table: CostTable,
  cost: pure fn(Int, Int) -> Cost,
  edit judge: any Judge,
) -> Move? {
  proved require are_slots(slots), run_fits(slots, run, place), is_tail(slots, rest)
  proved require place >= 0, length(rest) == slots.size - place - (run.end - run.start)
  claim never panics
  claim if result is some(move) { is_move(move, run, rest, slots) }

  saved_if_emptied = detour_cost(before, run.kind, rest.last()?.kind, direction, table, cost)
  var size = judge.piece_size(run.size()), best: Move? = none, best_score = 0.0
  var passed = 0, passed_index_sum: i128 = 0
  for at in reverse max(rest.size - max_runs_passed, 0)..rest.size {
    invariant 1 <= size <= run.end - run.start
    invariant passed == length(rest) - length(rest[..at]) and 0 <= passed <= slots.size

    // Each run adds one Int, and few are passed, so the product below fits in an i128.
    invariant passed_index_sum.abs() <= (rest.size - at) << 63
    invariant can_pass(run.kind, size, rest, at, slots)

    // A move that was chosen earlier keeps its own size, so it's still allowed.
    invariant if best is some(move) { is_move(move, run, rest, slots) }

    other = rest[at]
    if other.kind == run.kind { break }
    proof one_more_run(rest, at)
    proof tail_lengths(slots, rest, at)
    prove run_fits(slots, other, place + run.size() + passed)

    // The piece shrinks until `other` can come that far forward, and all of it can pass `other`.
    other_shift = place + run.size() + passed - other.start
    size = min(size, other_shift - slots[other.end - 1].min_shift)
    passed += other.size()
    passed_index_sum += index_sum(slots, other.start, other.end)
    new_shift = place - run.start + passed
    size -= slots[run.end - size..run.end].partition_point(slot => slot.max_shift < new_shift)
    if size == 0 { break }

    added = detour_cost(other.kind, run.kind, rest.get(at - 1)?.kind, direction, table, cost)
    cost_change = if size == run.size() { added - saved_if_emptied } else { added }

    // It's homeward if the piece's mean index is above that of the jobs that it passes.
    piece_index_sum: i128 = index_sum(slots, run.end - size, run.end)
    proof product_fits(passed_index_sum, size)
    is_homeward = piece_index_sum * passed > passed_index_sum * size
    score = judge.score(cost_change, is_homeward)
    if score <= best_score { (best, best_score) = (Move { size, behind: at }, score) }
  }

  best
}

// What it adds to the cost to run `kind` between two others. None is an end of the order.
inline fn detour_cost(
  before: Int?,
  kind: Int,
  after: Int?,
  direction: Direction,
  table: CostTable,
  cost: pure fn(Int, Int) -> Cost,
) -> i128 {
  neighbors = match direction {
    :forward => (before, after)
    :backward => (after, before)
  }

  match neighbors {
    (some(from), some(to)) => i128(table.get_or_ask(from, kind, cost))
      + table.get_or_ask(kind, to, cost)
      - table.get_or_ask(from, to, cost)
    (some(from), none) => table.get_or_ask(from, kind, cost)
    (none, some(to)) => table.get_or_ask(kind, to, cost)
    (none, none) => 0
  }
}

fn pop_first(edit runs: List<Run>) -> Run {
  runs.pop() else panic("a move passes at least one run")
}

fn put_first(edit runs: List<Run>, run: Run) { insert_behind(edit runs, runs.size, run) }

// Puts a run after `runs[behind]`. If the one that follows carries on from it, they're joined.
fn insert_behind(edit runs: List<Run>, behind: Int, run: Run) {
  proved require 0 <= behind <= runs.size
  claim never panics
  claim is_inserted(runs, old runs, behind, run)

  if edit runs.get(behind - 1) is some(next) and next.kind == run.kind and next.start == run.end {
    next.start = run.start
  } else {
    runs.insert(behind, run)
  }
}
