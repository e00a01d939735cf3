// Holds an order as a list of runs, and moves jobs from run to run without breaking any limit. The
// work depends on the number of runs, and not on how long they are.

import ./jobs { Job }
import ./rules { Cost }

// A move passes at most this many runs, so that a sweep takes linear time.
pub const max_runs_passed = 32

// The jobs are kept in slots, by kind and then by their original order, so a run is a range of
// slots. A job's shift is its place less its slot, and is the same for a whole run. Neither bound
// on the shift ever falls from one job of a kind to the next.
type Slot {
  index: Int,
  min_shift: Int,
  max_shift: Int,
  index_total: Int = 0,  // The sum of the indexes up to and including this slot's.
}

type Run { kind: Int, start: Int, end: Int }

fn Run.size(self) -> Int { @end - @start }

// An order, as its runs from last to first. Neighbors have different kinds.
pub type Line { runs: List<Run> }

// The slots of one queue. `mirrored` is the same queue seen from its far end.
pub type Slots { forward: List<Slot>, mirrored: List<Slot> }

// Moves the last `size` jobs of a run to just after `rest[behind]`.
type Move { size: Int, behind: Int }

// Decides which moves are made.
pub trait Judge {
  // Chooses how many of a run's jobs to try to move, from 1 to all of them.
  piece_size(edit self, run_size: Int) -> Int

  // Of a piece's moves, the one with the lowest score is made, unless that's above 0. A move
  // that's homeward lowers the sum of the squares of how far the jobs are from where they began.
  score(edit self, cost_change: i128, is_homeward: Bool) -> F64
}

// `order` has to be an allowed order of `jobs`.
pub fn of(jobs: [Job], order: [Int]) -> (Slots, Line) {
  by_kind = jobs.sorted_by(job => job.kind)
  var forward = List<Slot>(), slot_of = List.filled(jobs.size, 0)
  for at, job in by_kind {
    forward.push(Slot {
      index: job.index,
      min_shift: job.earliest - at,
      max_shift: job.latest - at,
    })

    slot_of[job.index] = at
  }

  mirrored = forward.reversed().map(slot => Slot {
    index: jobs.size - 1 - slot.index,
    min_shift: -slot.max_shift,
    max_shift: -slot.min_shift,
  })

  var runs = List<Run>()
  for index in reverse order {
    put_first(edit runs, Run {
      kind: jobs[index].kind,
      start: slot_of[index],
      end: slot_of[index] + 1,
    })
  }

  (Slots { forward: with_totals(forward), mirrored: with_totals(mirrored) }, Line { runs })
}

fn with_totals(take slots: List<Slot>) -> List<Slot> {
  var totaled = take slots, total = 0
  for edit slot in totaled {
    total += slot.index
    slot.index_total = total
  }

  totaled
}

// The range can't be empty.
fn index_sum(slots: [Slot], start: Int, end: Int) -> i128 {
  slots[end - 1].index_total - slots[start].index_total + slots[start].index
}

pub fn Line.order(self, slots: Slots) -> List<Int> {
  var order = List<Int>()
  for run in reverse @runs {
    for slot in slots.forward[run.start..run.end] { order.push(slot.index) }
  }

  order
}

pub fn Line.run_count(self) -> Int { @runs.size }

pub fn Line.switch_costs(self, cost: pure fn(Int, Int) -> Cost) -> List<Cost> {
  List.filled_by(max(@runs.size - 1, 0), at => cost(@runs[at + 1].kind, @runs[at].kind))
}

// Offers the judge moves of the end of each run to a later place, and then of the start of each run
// to an earlier one.
pub fn Line.stir(edit self, slots: Slots, cost: pure fn(Int, Int) -> Cost, edit judge: any Judge) {
  mirrored = sweep(@runs.take(), slots.forward, cost, edit judge)
  @runs = sweep(mirrored, slots.mirrored, (from, to) => cost(to, from), edit judge)
}

// Only moves jobs later. It returns the mirror image of the new order, so a second sweep moves jobs
// earlier, and turns the order back around.
fn sweep(
  take runs: List<Run>,
  slots: [Slot],
  cost: pure fn(Int, Int) -> Cost,
  edit judge: any Judge,
) -> List<Run> {
  var rest = take runs, done = List<Run>(), place = 0
  while rest.pop() is some(run) {
    var kept = copy run
    if best_move(run, place, done.last()?.kind, rest, slots, cost, edit judge) is some(move) {
      kept.end -= move.size
      insert_behind(edit rest, move.behind, Run { ..run, start: kept.end })

      // If a whole run has moved, the next one stays put. Otherwise two could take turns forever.
      if kept.size() == 0 {
        kept = rest.pop() else panic("a move passes at least one run")
      }
    }

    put_first(edit done, Run { ..kept, start: slots.size - kept.end, end: slots.size - kept.start })
    place += kept.size()
  }

  done
}

// `run` starts at `place`, follows the kind `before`, and is followed by `rest`, from last to
// first.
fn best_move(
  run: Run,
  place: Int,
  before: Int?,
  rest: [Run],
  slots: [Slot],
  cost: pure fn(Int, Int) -> Cost,
  edit judge: any Judge,
) -> Move? {
  saved_if_emptied = detour_cost(before, run.kind, rest.last()?.kind, cost)
  var size = judge.piece_size(run.size()), best: Move? = none, best_score = 0.0
  var passed = 0, passed_index_sum: i128 = 0
  for at in reverse max(rest.size - max_runs_passed, 0)..rest.size {
    other = rest[at]
    if other.kind == run.kind { break }

    // The piece shrinks until `other` can come that far forward, and all of it can pass `other`.
    other_shift = place + run.size() + passed - other.start
    size = min(size, other_shift - slots[other.end - 1].min_shift)
    passed += other.size()
    passed_index_sum += index_sum(slots, other.start, other.end)
    new_shift = place - run.start + passed
    size -= slots[run.end - size..run.end].partition_point(slot => slot.max_shift < new_shift)
    if size == 0 { break }

    added = detour_cost(other.kind, run.kind, rest.get(at - 1)?.kind, cost)
    cost_change = if size == run.size() { added - saved_if_emptied } else { added }

    // It's homeward if the piece's mean index is above that of the jobs that it passes.
    is_homeward = index_sum(slots, run.end - size, run.end) * passed > passed_index_sum * size
    score = judge.score(cost_change, is_homeward)
    if score <= best_score { (best, best_score) = (Move { size, behind: at }, score) }
  }

  best
}

// What it adds to the cost to run `kind` between two others. None is an end of the order.
fn detour_cost(before: Int?, kind: Int, after: Int?, cost: pure fn(Int, Int) -> Cost) -> i128 {
  match (before, after) {
    (some(from), some(to)) => i128(cost(from, kind)) + cost(kind, to) - cost(from, to)
    (some(from), none) => cost(from, kind)
    (none, some(to)) => cost(kind, to)
    (none, none) => 0
  }
}

fn put_first(edit runs: List<Run>, run: Run) { insert_behind(edit runs, runs.size, run) }

// Puts a run after `runs[behind]`. If the one that follows has the same kind, they're joined.
fn insert_behind(edit runs: List<Run>, behind: Int, run: Run) {
  if edit runs.get(behind - 1) is some(next) and next.kind == run.kind {
    next.start = run.start
  } else {
    runs.insert(behind, run)
  }
}
