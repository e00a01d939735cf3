// Why a move keeps an order allowed.
//
// A list of runs goes from last to first, so a run's place only depends on those before it in the
// list. Taking a run off the list's end or putting one there then moves no other.

part of run_list

spec fn are_slots(slots: [Slot]) -> Bool {
  (every slot in slots {
    0 <= slot.index < slots.size
      and -slots.size <= slot.min_shift <= slots.size
      and -slots.size <= slot.max_shift <= slots.size
  })
    and every at in 0..slots.size {
      every before in 0..at {
        if slots[before].kind == slots[at].kind {
          slots[before].index < slots[at].index
            and slots[before].min_shift <= slots[at].min_shift
            and slots[before].max_shift <= slots[at].max_shift
        }
      }
    }
}

spec fn are_mirrors(slots: [Slot], mirrored: [Slot]) -> Bool {
  slots.size == mirrored.size and every at, image in mirrored {
    slot = slots[slots.size - 1 - at]
    image.kind == slot.kind
      and image.index == slots.size - 1 - slot.index
      and image.min_shift == -slot.max_shift
      and image.max_shift == -slot.min_shift
  }
}

spec fn hold_jobs(slots: [Slot], jobs: [Job]) -> Bool {
  slots.size == jobs.size and every at, slot in slots {
    jobs.get(slot.index) is some(job)
      and slot.kind == job.kind
      and slot.min_shift == job.earliest - at
      and slot.max_shift == job.latest - at
  }
}

spec fn is_by_kind(jobs: [Job]) -> Bool {
  every at in 0..jobs.size {
    every before in 0..at {
      (jobs[before].kind, jobs[before].index) < (jobs[at].kind, jobs[at].index)
    }
  }
}

spec fn length(runs: [Run]) -> Int { runs.sum(run => run.end - run.start) }

// The run's slots are all of its kind, and it can start at this place.
spec fn run_fits(slots: [Slot], run: Run, place: Int) -> Bool {
  0 <= run.start < run.end <= slots.size and every at in run.start..run.end {
    slots[at].kind == run.kind and slots[at].min_shift <= place - run.start <= slots[at].max_shift
  }
}

// The runs can fill the last places of the queue.
spec fn is_tail(slots: [Slot], runs: [Run]) -> Bool {
  (every at, run in runs { run_fits(slots, run, slots.size - length(runs[..at + 1])) })
    and every at in 0..runs.size {
      every later in 0..at {
        if runs[at].kind == runs[later].kind { runs[at].end <= runs[later].start }
      }
    }
}

spec fn is_whole(slots: [Slot], runs: [Run]) -> Bool {
  is_tail(slots, runs) and length(runs) == slots.size
}

// Of each kind, the slots of the mirrored runs `done` come before those of `rest`.
spec fn comes_before(done: [Run], rest: [Run], count: Int) -> Bool {
  every image in done {
    every run in rest {
      if image.kind == run.kind { count - image.start <= run.start }
    }
  }
}

// `size` jobs of this kind can pass all the runs from `behind` on.
spec fn can_pass(kind: Int, size: Int, runs: [Run], behind: Int, slots: [Slot]) -> Bool {
  0 <= behind <= runs.size and every at in behind..runs.size {
    runs[at].kind != kind and run_fits(slots, runs[at], slots.size - length(runs[..at + 1]) - size)
  }
}

spec fn is_move(move: Move, run: Run, rest: [Run], slots: [Slot]) -> Bool {
  0 <= run.start <= run.end - move.size < run.end
    and move.behind < rest.size
    and can_pass(run.kind, move.size, rest, move.behind, slots)
    and run_fits(
      slots,
      Run { ..run, start: run.end - move.size },
      slots.size - length(rest[..move.behind]) - move.size,
    )
}

spec fn is_inserted(after: [Run], before: [Run], behind: Int, run: Run) -> Bool {
  0 <= behind <= before.size
    and if before.get(behind - 1) is some(next)
        and next.kind == run.kind
        and next.start == run.end {
          after == before.with_item_at(behind - 1, Run { ..next, start: run.start })
        } else {
          after == before[..behind] + [run] + before[behind..]
        }
}

// Each run starts where the new one does, or where one did before.
spec fn keeps_starts(after: [Run], before: [Run], run: Run) -> Bool {
  every new in after {
    (new.kind == run.kind and new.start == run.start)
      or any other in before { new.kind == other.kind and new.start == other.start }
  }
}

// `order` has the jobs of the slots `listed`, which keep their limits and the order of each kind.
spec fn lists(slots: [Slot], listed: [Int], order: [Int]) -> Bool {
  listed.size == order.size
    and (every place, at in listed {
      slots.get(at) is some(slot)
        and order[place] == slot.index
        and slot.min_shift <= place - at <= slot.max_shift
    })
    and every place in 0..listed.size {
      every before in 0..place {
        if slots[listed[before]].kind == slots[listed[place]].kind {
          listed[before] < listed[place]
        }
      }
    }
}

proof fn shifts_never_fall(jobs: [Job], by_kind: [Job]) {
  require is_narrowed(jobs), is_by_kind(by_kind)
  require every job in by_kind { 0 <= job.index < jobs.size and job == jobs[job.index] }
  claim every at in 0..by_kind.size {
    every before in 0..at {
      if by_kind[before].kind == by_kind[at].kind {
        by_kind[before].earliest - before <= by_kind[at].earliest - at
          and by_kind[before].latest - before <= by_kind[at].latest - at
      }
    }
  }
}

proof fn one_more_run(runs: [Run], at: Int) {
  require 0 <= at < runs.size
  claim length(runs[..at + 1]) == length(runs[..at]) + runs[at].end - runs[at].start
}

proof fn tail_lengths(slots: [Slot], runs: [Run], at: Int) {
  require is_tail(slots, runs), 0 <= at <= runs.size
  claim length(runs[..at]) >= 0
}

proof fn pop_keeps_tail(slots: [Slot], before: [Run], after: [Run], run: Run) {
  require is_tail(slots, before), before == after + [run]
  claim is_tail(slots, after) and length(after) == length(before) - (run.end - run.start)
  claim length(after) >= 0
  claim run_fits(slots, run, slots.size - length(before))
  claim every other in after {
    if other.kind == run.kind { run.end <= other.start }
  }
}

proof fn image_fits(slots: [Slot], mirrored: [Slot], run: Run, image: Run, place: Int) {
  require are_mirrors(slots, mirrored), run_fits(slots, run, place), image.kind == run.kind
  require image.start == slots.size - run.end, image.end == slots.size - run.start
  claim run_fits(mirrored, image, slots.size - place - (run.end - run.start))
}

proof fn insert_keeps_tail(slots: [Slot], before: [Run], after: [Run], behind: Int, run: Run) {
  spec size = run.end - run.start

  require is_tail(slots, before), is_inserted(after, before, behind, run)
  require can_pass(run.kind, size, before, behind, slots)
  require run_fits(slots, run, slots.size - length(before[..behind]) - size)
  require every other in before {
    if other.kind == run.kind { run.end <= other.start }
  }

  claim is_tail(slots, after) and length(after) == length(before) + size
  claim after.size > 0 and keeps_starts(after, before, run)

  if before.get(behind - 1) is some(next) and next.kind == run.kind and next.start == run.end {
    prove every at in 0..after.size {
      length(after[..at + 1]) == length(before[..at + 1]) + if at >= behind - 1 { size } else { 0 }
    }
  } else {
    prove every at in behind..after.size { length(after[..at + 1]) == length(before[..at]) + size }
  }
}

proof fn first_keeps_tail(slots: [Slot], before: [Run], after: [Run], run: Run) {
  spec size = run.end - run.start

  require is_tail(slots, before), is_inserted(after, before, before.size, run)
  require run_fits(slots, run, slots.size - length(before) - size)
  require every other in before {
    if other.kind == run.kind { run.end <= other.start }
  }

  claim is_tail(slots, after) and length(after) == length(before) + size
  claim keeps_starts(after, before, run)
}

proof fn product_fits(sum: Int, count: Int) {
  require -(1 << 68) <= sum <= 1 << 68, 0 <= count <= 1 << 56
  claim -(1 << 124) <= sum * count <= 1 << 124
}
