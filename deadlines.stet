// Says which jobs can take the next place without making any other job miss its last one.
//
// A place is tight if the waiting jobs that are due by then fill all the free places up to it. The
// next place has to go to a job that's due by the first tight place, and any such job that's ready
// leaves a queue that can be finished.

part proofs/deadlines

import ./jobs { Job, is_queue }

// For a range of places, `spare` is the free ones less the waiting jobs that are due in it, and
// `least_spare` is the lowest that this gets on the way from the range's start to a free place.
type Node { spare: Int, least_spare: Int? }

// A segment tree. Node 1 is the root, and the second half of `nodes` has a leaf for each place.
pub type Deadlines {
  nodes: List<Node>,
  // Each job's last place, or the queue's size once the job has been placed.
  pub readonly dues: ProofOnly<List<Int>>,
  pub readonly first_free: ProofOnly<Int>,
}
  claim is_joined_from(@nodes, 1) and are_leaves(leaves_of(@nodes), @dues, @first_free)
  claim every index, due in @dues { index <= due }
  // The waiting jobs fill the free places, and there's room for each by when it's due.
  claim due_by(@dues, @dues.size - 1) == @dues.size - @first_free
  claim every place in @first_free..@dues.size { @slack(place) >= 0 }

const no_free_place = Node { spare: 0, least_spare: none }

// The free places up to this one, less the waiting jobs that are due by then.
pub spec fn Deadlines.slack(self, place: Int) -> Int {
  place + 1 - @first_free - due_by(@dues, place)
}

spec fn due_by(dues: [Int], place: Int) -> Int { dues.count(due => due <= place) }

// No place before this one is tight.
pub spec fn Deadlines.has_room_before(self, end: Int) -> Bool {
  every place in @first_free..end { @slack(place) > 0 }
}

internal fn Deadlines.new(jobs: [Job]) -> Deadlines {
  proved require is_queue(jobs)
  claim never panics
  claim terminates
  claim result.first_free == 0 and result.dues == jobs.map(job => job.latest)

  spec dues = jobs.map(job => job.latest)
  var leaves = 1
  while leaves < jobs.size { leaves *= 2 }

  var spare = List.filled(jobs.size, 1), nodes = List.filled(2 * leaves, no_free_place)
  for at, job in jobs {
    invariant every place, left in spare { left == 1 - dues[..at].count(due => due == place) }

    spare[job.latest] -= 1
  }

  for place in 0..jobs.size { nodes[leaves + place] = free_place(spare[place]) }
  spec bottom = leaves_of(nodes)
  proof leaves_add_up(bottom, dues, 0)
  for at in reverse 1..leaves {
    invariant is_joined_from(nodes, at) and leaves_of(nodes) == bottom

    join(edit nodes, at)
  }

  prove every place in 0..dues.size { due_by(dues, place) <= place + 1 } by {
    few_are_due(dues, 0, place)
  }

  Deadlines { nodes, dues: proof_only(dues), first_free: proof_only(0) }
}

// The last place is always tight.
internal fn Deadlines.first_tight_place(self) -> Int {
  proved require @first_free < @dues.size
  claim never panics
  claim terminates
  claim @first_free <= result < @dues.size and @slack(result) == 0 and @has_room_before(result)

  // Some job that's due by then began at the first free place or before it, so it's ready.
  claim any index in 0..@first_free + 1 { @dues[index] <= result }

  leaves = @nodes.size / 2
  spec bottom = leaves_of(@nodes)
  proof leaves_add_up(bottom, @dues, @first_free)
  proof root_covers_all(leaves)
  proof node_adds_up(@nodes, 1)
  var at = 1, spare = 0
  while at < leaves {
    invariant 1 <= at < 2 * leaves and spare == spare_before(bottom, first_leaf(leaves, at))
    invariant @nodes[at].least_spare is some(least) and spare + least <= 0
    invariant every place in @first_free..min(first_leaf(leaves, at), @dues.size) {
      spare_before(bottom, place + 1) > 0
    }

    decreases 2 * leaves - at

    proof children_meet(leaves, at)
    proof node_adds_up(@nodes, 2 * at)
    left = @nodes[2 * at]
    if left.least_spare is some(least) and spare + least <= 0 {
      at = 2 * at
    } else {
      spare += left.spare
      at = 2 * at + 1
    }
  }

  tight = at - leaves
  proof few_are_due(@dues, @first_free + 1, tight)
  tight
}

// Gives the first free place to a job.
internal fn Deadlines.fill(edit self, place: Int, job: Job) {
  proved require place == @first_free, 0 <= job.index < @dues.size
  proved require @dues[job.index] == job.latest,
    job.latest < @dues.size,
    @has_room_before(job.latest)
  claim never panics
  claim terminates
  claim @first_free == place + 1 and @dues == (old @dues).with_item_at(job.index, old @dues.size)

  spec dues = @dues.with_item_at(job.index, @dues.size)
  prove due_by(dues, place) == 0

  leaf = free_place(@nodes[@nodes.size / 2 + job.latest].spare + 1)
  proof leaves_add_up(leaves_of(@nodes).with_item_at(job.latest, leaf), dues, place)
  set(edit @nodes, job.latest, leaf)

  proof leaves_add_up(leaves_of(@nodes).with_item_at(place, no_free_place), dues, place + 1)
  set(edit @nodes, place, no_free_place)
  @dues = proof_only(dues)
  @first_free = proof_only(place + 1)
}

fn set(edit nodes: [Node], place: Int, leaf: Node) {
  spec bottom = leaves_of(old nodes).with_item_at(place, leaf)

  proved require is_joined_from(nodes, 1), 0 <= place < nodes.size / 2, are_small(bottom)
  claim never panics
  claim terminates
  claim is_joined_from(nodes, 1) and leaves_of(nodes) == bottom

  var at = nodes.size / 2 + place
  nodes[at] = leaf
  while at > 1 {
    invariant every other in 1..nodes.size / 2 {
      other == at / 2 or is_join(nodes[other], nodes[2 * other], nodes[2 * other + 1])
    }

    at /= 2
    join(edit nodes, at)
  }
}

// Works a node out again from its children.
inline fn join(edit nodes: [Node], at: Int) {
  proved require 1 <= at < nodes.size / 2,
    is_joined_from(nodes, at + 1),
    are_small(leaves_of(nodes))
  claim never panics
  claim is_join(nodes[at], nodes[2 * at], nodes[2 * at + 1])
  claim nodes == (old nodes).with_item_at(at, nodes[at])

  proof node_adds_up(nodes, 2 * at)
  proof node_adds_up(nodes, 2 * at + 1)
  nodes[at] = joined(nodes[2 * at], nodes[2 * at + 1])
}

fn free_place(spare: Int) -> Node { Node { spare, least_spare: spare } }

fn joined(left: Node, right: Node) -> Node {
  spare = left.spare + right.spare
  in_right = right.least_spare else return Node { ..left, spare }
  Node { spare, least_spare: min(left.spare + in_right, left.least_spare else Int.max_value()) }
}
