// Keeps a plan up to date while the line runs. It only remembers the items that are waiting.

import ./changeover { CostOverflow, Run, default_budget }
import ./jump
import ./rules { Cost, Item }
import ./set_up { plan_after }

// A waiting item, and the first and last places that it may take.
type Entry<Kind> { number: Int, kind: Kind, earliest: Int, latest: Int }

// Items are numbered from 0 as they arrive, and an item's place is how many ran before it.
pub type LiveQueue<Kind: Key + Copy> {
  waiting: Deque<Entry<Kind>>,  // In their standing order.
  arrivals: Int,
  current_kind: Kind?,  // The kind that ran last, or else the one that was set up.
}

// This isn't a Plan, whose `arrange` would take the numbers for positions in a list.
pub data Replan<Kind> {
  // The new standing order, as the items' numbers.
  order: List<Int>,
  runs: List<Run<Kind>>,
  // This includes the switch from the kind that the line is on.
  cost: Int,
  // How much more the order that it replaced costs.
  saving: Int,
  is_proven_best: Bool,
}

// If several of these apply, the first one is given.
pub type Refusal = not_waiting | too_early | behind_its_kind | strands_others

pub Refusal is Shown {
  fn text(self) -> Text {
    match self {
      :not_waiting => "the item isn't waiting"
      :too_early => "the item would run too early"
      :behind_its_kind => "an earlier item of its kind is waiting"
      :strands_others => "the other waiting items would be left with no allowed order"
    }
  }
}

// `set_up` is the kind that the line is already set up for, if any.
pub fn LiveQueue.new(take set_up: Kind? = none) -> LiveQueue<Kind> {
  LiveQueue { waiting: Deque(), arrivals: 0, current_kind: set_up }
}

// Puts an item at the end of the standing order, and returns its number.
pub fn LiveQueue.add(edit self, take item: Item<Kind>) -> ignorable Int {
  number = @arrivals
  @arrivals += 1

  // Places are Ints that start at 0, so these bounds rule out none that the limits allow.
  earliest = max(number - item.earlier, 0)
  latest = number.saturating_add(item.later)
  @waiting.push_back(Entry { number, kind: item.kind, earliest, latest })
  number
}

// The standing order, as the waiting items' numbers.
pub fn LiveQueue.order(self) -> List<Int> { @waiting.map(entry => entry.number) }

pub fn LiveQueue.waiting_count(self) -> Int { @waiting.size }

// Replaces the standing order with the cheapest allowed order that it finds. `switch_cost` and
// `budget` are as for `plan`, but `switch_cost` may also be asked about the kind that the line is
// on.
pub fn LiveQueue.replan(
  edit self,
  switch_cost: pure fn(Kind, Kind) -> Cost,
  budget: Size = default_budget,
) -> Replan<Kind> fails CostOverflow {
  plan = plan_after(@current_kind, @front(@waiting.size), switch_cost, budget)
  @rearrange(plan.order)

  // Otherwise one burst of arrivals would hold its memory for as long as the line runs.
  @waiting.shrink_to_fit()
  Replan {
    order: @order(),
    runs: plan.runs,
    cost: plan.cost,
    saving: plan.saving,
    is_proven_best: plan.is_proven_best,
  }
}

// Runs the first item of the standing order, and returns its number, or none if nothing is waiting.
pub fn LiveQueue.run_first(edit self) -> Int? {
  entry = try @waiting.pop_front()
  @current_kind = entry.kind
  entry.number
}

// Runs this item next, wherever it stands. The others keep their standing order if that's still
// allowed, and otherwise get one that is, which may cost more.
pub fn LiveQueue.run(edit self, number: Int) fails Refusal {
  at = @position_of(number) else fail :not_waiting

  // The items behind it keep their places, since moving them could make no room further forward.
  items = @front(at + 1)
  if items[at].earlier < at { fail :too_early }
  if items[..at].any(item => item.kind == items[at].kind) { fail :behind_its_kind }
  order = jump.last_to_front(items) else fail :strands_others

  @rearrange(order)
  _ = @run_first()
}

fn LiveQueue.position_of(self, number: Int) -> Int? {
  for at, entry in @waiting {
    if entry.number == number { return at }
  }

  none
}

// The first `count` items of the standing order, as a queue of their own. Their limits are what's
// left of them, counted from where each one stands.
fn LiveQueue.front(self, count: Size) -> List<Item<Kind>> {
  next_place = @arrivals - @waiting.size
  List.filled_by(count, at => {
    entry = @waiting[at]
    place = next_place + at
    Item { kind: entry.kind, earlier: min(place - entry.earliest, at), later: entry.latest - place }
  })
}

// Reorders the front of the standing order. `order` has positions in it, and not numbers.
fn LiveQueue.rearrange(edit self, order: [Int]) {
  moved = order.map(at => @waiting[at])
  for at, entry in take moved { @waiting[at] = entry }
}
