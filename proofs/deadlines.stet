// Why the tree finds the first tight place: each node adds up the leaves below it, and the leaves
// up to a place add up to its slack.

part of deadlines

// More than any queue's size, and far less than an Int can hold.
const small = 1 << 57

spec fn is_power_of_two(n: Int) -> Bool {
  n == 1 or (n > 1 and n % 2 == 0 and is_power_of_two(n / 2))
}

spec fn leaves_of(nodes: [Node]) -> [Node] { nodes[nodes.size / 2..] }

spec fn is_join(node: Node, left: Node, right: Node) -> Bool {
  node.spare == left.spare + right.spare and match (left.least_spare, right.least_spare) {
    (_, none) => node.least_spare == left.least_spare
    (none, some(b)) => node.least_spare is some(least) and least == left.spare + b
    (some(a), some(b)) => node.least_spare is some(least) and least == min(a, left.spare + b)
  }
}

spec fn is_joined_from(nodes: [Node], first: Int) -> Bool {
  first >= 1
    and nodes.size % 2 == 0
    and is_power_of_two(nodes.size / 2)
    and every at in first..nodes.size / 2 { is_join(nodes[at], nodes[2 * at], nodes[2 * at + 1]) }
}

spec fn are_leaves(leaves: [Node], dues: [Int], first_free: Int) -> Bool {
  0 <= first_free <= dues.size <= leaves.size <= small
    and (every due in dues { first_free <= due <= dues.size })
    and every place, leaf in leaves {
      if first_free <= place < dues.size {
        leaf.spare == 1 - dues.count(due => due == place) and leaf.least_spare == some(leaf.spare)
      } else {
        leaf == no_free_place
      }
    }
}

spec fn spare_before(leaves: [Node], end: Int) -> Int {
  if 0 < end <= leaves.size { spare_before(leaves, end - 1) + leaves[end - 1].spare } else { 0 }
}

// No sum of these leaves comes near overflowing.
spec fn are_small(leaves: [Node]) -> Bool {
  (every leaf in leaves {
    leaf.least_spare is none or leaf.least_spare == some(leaf.spare)
  }) and every end in 0..leaves.size + 1 { -small <= spare_before(leaves, end) <= small }
}

// The leaves below a node are `first_leaf..leaf_end`.
spec fn first_leaf(leaves: Int, at: Int) -> Int {
  decreases 2 * leaves - at

  if 1 <= at < leaves { first_leaf(leaves, 2 * at) } else { at - leaves }
}

spec fn leaf_end(leaves: Int, at: Int) -> Int {
  decreases 2 * leaves - at

  if 1 <= at < leaves { leaf_end(leaves, 2 * at + 1) } else { at - leaves + 1 }
}

proof fn powers_are_apart(a: Int, b: Int) {
  require is_power_of_two(a), is_power_of_two(b), a < b
  claim 2 * a <= b

  if a > 1 { powers_are_apart(a / 2, b / 2) }
}

// A level of the tree starts at each power of two.
proof fn level_covers_all(leaves: Int, start: Int) {
  require is_power_of_two(leaves), is_power_of_two(start), start <= leaves
  decreases leaves - start
  claim first_leaf(leaves, start) == 0 and leaf_end(leaves, 2 * start - 1) == leaves

  if start < leaves {
    powers_are_apart(start, leaves)
    level_covers_all(leaves, 2 * start)
  }
}

proof fn root_covers_all(leaves: Int) {
  require is_power_of_two(leaves)
  claim first_leaf(leaves, 1) == 0 and leaf_end(leaves, 1) == leaves

  level_covers_all(leaves, 1)
}

proof fn neighbors_meet(leaves: Int, at: Int) {
  require is_power_of_two(leaves), at >= 1, not is_power_of_two(at + 1)
  decreases max(leaves - at, 0)
  claim leaf_end(leaves, at) == first_leaf(leaves, at + 1)

  if at < leaves { neighbors_meet(leaves, 2 * at + 1) }
}

proof fn children_meet(leaves: Int, at: Int) {
  require is_power_of_two(leaves), 1 <= at < leaves
  claim first_leaf(leaves, at) == first_leaf(leaves, 2 * at)
  claim leaf_end(leaves, 2 * at) == first_leaf(leaves, 2 * at + 1)
  claim leaf_end(leaves, 2 * at + 1) == leaf_end(leaves, at)

  neighbors_meet(leaves, 2 * at)
}

proof fn node_adds_up(nodes: [Node], at: Int) {
  spec leaves = leaves_of(nodes)
  spec start = first_leaf(nodes.size / 2, at)
  spec end = leaf_end(nodes.size / 2, at)
  spec base = spare_before(leaves, start)

  require is_joined_from(nodes, at), at < nodes.size, are_small(leaves)
  decreases nodes.size - at

  claim 0 <= start < end <= leaves.size and base + nodes[at].spare == spare_before(leaves, end)
  claim -2 * small <= nodes[at].spare <= 2 * small
  claim if nodes[at].least_spare is some(least) {
    -small <= base + least <= small and -2 * small <= least <= 2 * small
  }

  claim every place in start..end {
    if leaves[place].least_spare is not none {
      nodes[at].least_spare is some(least) and base + least <= spare_before(leaves, place + 1)
    }
  }

  if at < nodes.size / 2 {
    children_meet(nodes.size / 2, at)
    node_adds_up(nodes, 2 * at)
    node_adds_up(nodes, 2 * at + 1)
  }
}

proof fn leaves_add_up_to(leaves: [Node], dues: [Int], first_free: Int, end: Int) {
  spec last = min(end, dues.size) - 1

  require are_leaves(leaves, dues, first_free), 0 <= end <= leaves.size
  decreases end

  claim spare_before(leaves, end) == max(last + 1 - first_free, 0) - due_by(dues, last)

  if end > 0 { leaves_add_up_to(leaves, dues, first_free, end - 1) }
}

proof fn leaves_add_up(leaves: [Node], dues: [Int], first_free: Int) {
  require are_leaves(leaves, dues, first_free)
  claim are_small(leaves)
  claim every place in first_free..dues.size {
    spare_before(leaves, place + 1) == place + 1 - first_free - due_by(dues, place)
  }

  prove every end in 0..leaves.size + 1 { -small <= spare_before(leaves, end) <= small } by {
    leaves_add_up_to(leaves, dues, first_free, end)
  }
}

// No job is due before its original place, so if none before `start` is due by `place`, only those
// from there to `place` can be.
proof fn few_are_due(dues: [Int], start: Int, place: Int) {
  require 0 <= start <= place + 1 <= dues.size, every index, due in dues { index <= due }
  claim due_by(dues, place) <= place + 1 - start or any index in 0..start { dues[index] <= place }
}
