// Checks plans for many widths and wide limits against what a planner gets by sorting by hand.
// An argument says how many queues to draw.
import changeover { Places }
import random
import ./support/checks { all_seeds_pass, is_at_most }
import ./support/widths { Width, cubes, width_cost, with_limits }

fn cost_of_plan(widths: [Width], limit: Places) -> Int {
  changeover.plan(with_limits(widths, limit), width_cost).cost
}

// Each kind is a text that says nothing of where its width lies among the others.
fn cost_of_named_plan(widths: [Width], limit: Places, name_of: fn(Width) -> Text) -> Int {
  width_of = Map.of(widths, width => (name_of(width), width))
  items = with_limits(widths.map(name_of), limit)
  changeover.plan(
    items,
    (from, to) => width_cost(width_of.get(from) else 0, width_of.get(to) else 0),
  ).cost
}

// Sorts blocks of `limit + 1` items, up and down in turn.
fn cost_by_hand(widths: [Width], limit: Places) -> Int {
  var by_hand = List<Width>(), is_rising = true
  for block in widths.chunks(min(limit, widths.size) + 1) {
    by_hand.append(if is_rising { block.sorted() } else { block.sorted().reversed() })
    is_rising = not is_rising
  }

  List.filled_by(by_hand.size - 1, at => width_cost(by_hand[at], by_hand[at + 1])).sum()
}

type Shape = even | mostly_narrow | in_clusters | drifting | in_rotation | a_range_for_each_block

fn is_drawn_queue_cheap(seed: Int) -> Bool {
  var rng = random.new(seed)
  shape = Shape.all[seed % Shape.all.size]
  size = 100 + rng.below(1_901)
  kinds = [30, 100, 500, 10_000][rng.below(4)]
  limit = if rng.chance(0.2) {
    Int.max_value()
  } else {
    6 + rng.below([30, 200, size][rng.below(3)])
  }

  widths = List<Width>.filled_by(size, at => match shape {
    :even => rng.below(kinds)
    :mostly_narrow => kinds * kinds / (1 + rng.below(kinds))
    :in_clusters => 10 * kinds * rng.below(5) + rng.below(kinds / 5)
    :drifting => kinds * (size - at) / size + rng.below(kinds / 3)
    :in_rotation => 37 * at % kinds
    :a_range_for_each_block => kinds * (at / (min(limit, size) + 1)) + rng.below(kinds)
  })

  cost = cost_of_named_plan(widths, limit, width => "w{7_654_321 * width % 1_000_000_007}")
  is_at_most("seed {seed}, {shape}", cost, cost_by_hand(widths, limit) * 5 / 4)
}

fn main() -> u8 {
  all_different = List<Width>.filled_by(2_000, at => (37 * at + 1_000) % 2_000)
  no_limit = Int.max_value()
  passes = [
    is_at_most("limits of 100", cost_of_plan(cubes(1_000, 100), 100), 1_237),
    is_at_most("limits of 500", cost_of_plan(cubes(1_000, 100), 500), 247),
    is_at_most("no limits", cost_of_plan(all_different, no_limit), 2_498),
    is_at_most(
      "no limits, with names",
      cost_of_named_plan(all_different, no_limit, width => "w{611 * width % 2_000}"),
      2_498,
    ),
  ]

  if all_seeds_pass(12, is_drawn_queue_cheap) and not passes.has(false) { 0 } else { 1 }
}
