// Why shuffling the jobs within their blocks keeps an order allowed.

part of blocks

// The blocks follow one another from place 0 up to `size`.
pub spec fn are_ends(ends: [Int], size: Int) -> Bool {
  (ends.last() else 0) == size and every at, end in ends {
    0 < end <= size and every before in 0..at { ends[before] < end }
  }
}

spec fn share_a_block(ends: [Int], first: Int, second: Int) -> Bool {
  every end in ends { (first < end) == (second < end) }
}

// The item's limits let it take any place from `start` up to `end`.
spec fn may_take<Kind>(items: [Item<Kind>], index: Int, start: Int, end: Int) -> Bool {
  items.get(index) is some(item) and index - item.earlier <= start and end - 1 <= index + item.later
}

// If the items stand in `order`, each that's in a block may take any place in it.
pub spec fn may_go_anywhere<Kind>(items: [Item<Kind>], order: [Int], ends: [Int]) -> Bool {
  every at, index in order {
    every place in 0..order.size {
      if at < (ends.last() else 0) and share_a_block(ends, at, place) {
        may_take(items, index, place, place + 1)
      }
    }
  }
}

// No job has left its block, or passed one of its own kind.
spec fn only_shuffles(jobs: [Job], ends: [Int], order: [Int]) -> Bool {
  (every place, index in order {
    0 <= index < min(order.size, jobs.size) and share_a_block(ends, index, place)
  })
    and every place in 0..order.size {
      every before in 0..place {
        if jobs[order[before]].kind == jobs[order[place]].kind { order[before] < order[place] }
      }
    }
}

pub spec fn are_blocks_of(ends: [Int], jobs: [Job]) -> Bool {
  are_ends(ends, jobs.size) and every order: List<Int> {
    if order.size == jobs.size and only_shuffles(jobs, ends, order) { fits(jobs, order) }
  }
}

// The blocks that `split` finds for the items in the order `start` suit the jobs in that order.
pub proof fn suit_the_jobs<Kind: Equal>(
  ends: [Int],
  items: [Item<Kind>],
  jobs: [Job],
  start: [Int],
  moved: [Job],
) {
  require are_jobs_of(jobs, items), are_moved(moved, jobs, start)
  require are_ends(ends, items.size), may_go_anywhere(items, start, ends)
  claim are_blocks_of(ends, moved)

  prove every order: List<Int> {
    if order.size == moved.size and only_shuffles(moved, ends, order) { fits(moved, order) }
  } by {
    shuffle_keeps_rules(ends, items, jobs, start, moved, order)
  }
}

proof fn shuffle_keeps_rules<Kind: Equal>(
  ends: [Int],
  items: [Item<Kind>],
  jobs: [Job],
  start: [Int],
  moved: [Job],
  order: [Int],
) {
  require are_numbered(jobs, items), are_moved(moved, jobs, start)
  require are_ends(ends, items.size), may_go_anywhere(items, start, ends)
  require order.size == moved.size, only_shuffles(moved, ends, order)
  claim rules.keeps_rules(items, order.map(at => start[at]))
}
