// Says which jobs can take the next place without making any other job miss its last one.
//
// A place is tight if the waiting jobs that are due by then fill all the free places up to it. The
// next place has to go to a job that's due by the first tight place, and any such job that's ready
// leaves a queue that can be finished.

import ./jobs { Job }

// For a range of places, `spare` is the free ones less the waiting jobs that are due in it, and
// `least_spare` is the lowest that this gets on the way from the range's start to a free place.
type Node { spare: Int, least_spare: Int? }

// A segment tree. Node 1 is the root, and the second half of `nodes` has a leaf for each place.
pub type Deadlines { nodes: List<Node> }

const no_free_place = Node { spare: 0, least_spare: none }

pub fn Deadlines.new(jobs: [Job]) -> Deadlines {
  var leaves = 1
  while leaves < jobs.size { leaves *= 2 }

  var spare = List.filled(jobs.size, 1), nodes = List.filled(2 * leaves, no_free_place)
  for job in jobs { spare[job.latest] -= 1 }
  for place in 0..jobs.size { nodes[leaves + place] = free_place(spare[place]) }
  for at in reverse 1..leaves { nodes[at] = joined(nodes[2 * at], nodes[2 * at + 1]) }
  Deadlines { nodes }
}

// Some place has to be free. The last one is always tight.
pub fn Deadlines.first_tight_place(self) -> Int {
  var at = 1, spare = 0
  while at < @leaves() {
    left = @nodes[2 * at]
    if left.least_spare is some(least) and spare + least <= 0 {
      at = 2 * at
    } else {
      spare += left.spare
      at = 2 * at + 1
    }
  }

  at - @leaves()
}

// Gives the first free place to a job.
pub fn Deadlines.fill(edit self, place: Int, job: Job) {
  @set(job.latest, free_place(@nodes[@leaves() + job.latest].spare + 1))
  @set(place, no_free_place)
}

fn Deadlines.leaves(self) -> Int { @nodes.size / 2 }

fn Deadlines.set(edit self, place: Int, leaf: Node) {
  var at = @leaves() + place
  @nodes[at] = leaf
  while at > 1 {
    at /= 2
    @nodes[at] = joined(@nodes[2 * at], @nodes[2 * at + 1])
  }
}

fn free_place(spare: Int) -> Node { Node { spare, least_spare: spare } }

fn joined(left: Node, right: Node) -> Node {
  spare = left.spare + right.spare
  in_right = right.least_spare else return Node { ..left, spare }
  Node { spare, least_spare: min(left.spare + in_right, left.least_spare else Int.max_value()) }
}
