// Keeps a plan up to date while the line runs. It only remembers the items that are waiting.

part proofs/live

import ./changeover { CostOverflow, Plan, Run, are_runs_of, default_budget }
import ./jump
import ./planner { is_cheap_for_items }
import ./repair
import ./rules { Cost, Item, cost_from, keeps_rules, movement, moves_at_most }
import ./set_up { plan_after }

// A waiting item, and the first and last places that it may take.
internal data Entry<Kind> { number: Int, kind: Kind, earliest: Int, latest: Int }

// Items are numbered from 0 as they arrive, and an item's place is how many ran before it.
pub type LiveQueue<Kind: Key + Copy> {
  waiting: Deque<Entry<Kind>>,  // In their standing order.
  arrivals: Int,
  current_kind: Kind?,  // The kind that ran last, or else the one that was set up.
  // The claims are about the whole shift, which the code doesn't store: every item that has
  // arrived, with its latest kind, and the numbers of those that have run, in the order that they
  // did.
  pub readonly set_up: ProofOnly<Kind?>,
  pub readonly items: ProofOnly<List<Item<Kind>>>,
  pub readonly ran: ProofOnly<List<Int>>,
  // For each item, how many had run when its kind was last changed, or 0 if it never was.
  pub readonly kind_since: ProofOnly<List<Int>>,
}
  claim @allows(@standing())
  claim ran_in_turn(@items, @kind_since, @ran)
  claim @arrivals == @items.size and are_entries_of(@waiting.items(), @items)
  claim if @ran.last() is some(number) {
    @items.get(number) is some(item) and @current_kind is some(kind) and identical(kind, item.kind)
  } else {
    identical(@current_kind, @set_up)
  }

pub spec fn LiveQueue.standing(self) -> [Int] { numbers_of(@waiting.items()) }

// If the waiting items ran in this order, every item so far would have run once and within its
// limits, and the waiting items of each kind would run in order of arrival.
pub spec fn LiveQueue.allows(self, order: [Int]) -> Bool { can_follow(@items, @ran, order) }

spec fn can_follow<Kind: Equal>(items: [Item<Kind>], ran: [Int], order: [Int]) -> Bool {
  rules.has_each_item_once(ran + order, items.size)
    and rules.keeps_limits(items, ran + order)
    and rules.keeps_kinds_in_order(items, order)
}

// Each item that has run came after the earlier items of its kind, apart from any that were only
// given that kind afterwards.
spec fn ran_in_turn<Kind: Equal>(items: [Item<Kind>], kind_since: [Int], ran: [Int]) -> Bool {
  kind_since.size == items.size and every place, number in ran {
    0 <= number < items.size and every earlier in 0..number {
      if items[earlier].kind == items[number].kind and kind_since[earlier] <= place {
        ran[..place].has(earlier)
      }
    }
  }
}

pub spec fn LiveQueue.is_waiting(self, number: Int) -> Bool {
  0 <= number < @items.size and not @ran.has(number)
}

pub spec fn LiveQueue.can_run(self, number: Int) -> Bool {
  any order: List<Int> { @allows(order) and order.first() == number }
}

pub spec fn LiveQueue.kinds_of(self, order: [Int]) -> [Kind] {
  require every number in order { 0 <= number < @items.size }

  order.map(number => @items[number].kind)
}

pub spec fn LiveQueue.cost_of(self, order: [Int], switch_cost: pure fn(Kind, Kind) -> Cost) -> Int {
  require every number in order { 0 <= number < @items.size }

  cost_from(@current_kind, @kinds_of(order), switch_cost)
}

// If the order is called best, no allowed order is cheaper, or is as cheap and is nearer to the
// standing one. With the default budget, that's so anyway of those that are within 5 places of it.
pub spec fn LiveQueue.is_unbeaten(
  self,
  order: [Int],
  cost: Int,
  is_proven_best: Bool,
  switch_cost: pure fn(Kind, Kind) -> Cost,
  budget: Int,
) -> Bool {
  every other: List<Int> {
    positions = positions_in(@standing(), other)
    if @allows(other)
        and (is_proven_best or (budget >= default_budget and moves_at_most(positions, 5))) {
      (cost, movement(positions_in(@standing(), order)))
        <= (@cost_of(other, switch_cost), movement(positions))
    }
  }
}

// Where each item of `order` is in the standing order.
spec fn positions_in(standing: [Int], order: [Int]) -> [Int] {
  order.map(number => standing.find(number) else -1)
}

// The same items, with the same limits, but this one has another kind.
pub spec fn with_kind<Kind>(items: [Item<Kind>], number: Int, kind: Kind) -> [Item<Kind>] {
  require 0 <= number < items.size

  items[..number] + [Item { ..items[number], kind }] + items[number + 1..]
}

// The order would be allowed if this item had another kind.
pub spec fn LiveQueue.would_allow(self, number: Int, kind: Kind, order: [Int]) -> Bool {
  require 0 <= number < @items.size

  can_follow(with_kind(@items, number, kind), @ran, order)
}

// The same items have arrived, and these have run since.
pub spec fn LiveQueue.has_run_since(self, before: LiveQueue<Kind>, numbers: [Int]) -> Bool {
  identical(@set_up, before.set_up)
    and identical(@items, before.items)
    and @kind_since == before.kind_since
    and @ran == before.ran + numbers
}

// This isn't a Plan, whose `arrange` would take the numbers for positions in a list.
pub data Replan<Kind> {
  // The new standing order, as the items' numbers.
  order: List<Int>,
  runs: List<Run<Kind>>,
  // This includes the switch from the kind that the line is on.
  cost: Int,
  // How much more the order that it replaced costs.
  saving: Int,
  is_proven_best: Bool,
}

// If several of these apply, the first one is given.
pub type Refusal = not_waiting | too_early | behind_its_kind | strands_others

pub Refusal is Shown {
  fn text(self) -> Text {
    match self {
      :not_waiting => "the item isn't waiting"
      :too_early => "the item would run too early"
      :behind_its_kind => "an earlier item of its kind is waiting"
      :strands_others => "the other waiting items would be left with no allowed order"
    }
  }
}

// This isn't a Refusal, so that a caller of `run` needn't handle a reason that it never gives.
pub type ChangeRefusal = not_waiting | out_of_order

pub ChangeRefusal is Shown {
  fn text(self) -> Text {
    match self {
      :not_waiting => "the item isn't waiting"
      :out_of_order => "the waiting items of that kind wouldn't stand in order of arrival"
    }
  }
}

// `set_up` is the kind that the line is already set up for, if any.
pub fn LiveQueue.new(take set_up: Kind? = none) -> LiveQueue<Kind> {
  claim identical(result.set_up, set_up) and result.items.size == 0

  LiveQueue {
    waiting: Deque(),
    arrivals: 0,
    set_up: proof_only(set_up),
    current_kind: set_up,
    items: proof_only([]),
    ran: proof_only([]),
    kind_since: proof_only([]),
  }
}

// Puts an item at the end of the standing order, and returns its number.
pub fn LiveQueue.add(edit self, take item: Item<Kind>) -> ignorable Int {
  claim identical(@items, old @items + [item]) and result == old @items.size
  claim @standing() == (old self).standing() + [result]
  claim @ran == old @ran and identical(@set_up, old @set_up)
  claim @kind_since == old @kind_since + [0]

  spec whole_order = @ran + @standing()
  number = @arrivals
  @items = proof_only(@items + [item])
  @kind_since = proof_only(@kind_since + [0])
  @arrivals += 1

  // Places are Ints that start at 0, so these bounds rule out none that the limits allow.
  earliest = max(number - item.earlier, 0)
  latest = number.saturating_add(item.later)
  @waiting.push_back(Entry { number, kind: item.kind, earliest, latest })
  prove @ran + @standing() == whole_order + [number]
  number
}

// The standing order, as the waiting items' numbers.
pub fn LiveQueue.order(self) -> List<Int> {
  claim result == @standing()

  @waiting.map(entry => entry.number)
}

pub fn LiveQueue.waiting_count(self) -> Int {
  claim result == @items.size - @ran.size

  @waiting.size
}

// Replaces the standing order with the cheapest allowed order that it finds. `switch_cost` and
// `budget` are as for `plan`, but `switch_cost` may also be asked about the kind that the line is
// on.
pub fn LiveQueue.replan(
  edit self,
  switch_cost: pure fn(Kind, Kind) -> Cost,
  budget: Size = default_budget,
) -> Replan<Kind> fails CostOverflow {
  spec before = old self
  spec standing = before.standing()
  spec as_it_stood = before.cost_of(standing, switch_cost)

  claim never panics
  claim terminates
  claim fails == (as_it_stood > Int.max_value())
  claim if fails { identical(self, before) }
  claim @has_run_since(before, [])
  claim if succeeds { result.order == @standing() }
  claim if succeeds {
    result.cost <= as_it_stood and result.saving == as_it_stood - result.cost
  }

  claim if succeeds and result.saving == 0 { result.order == standing }
  claim if succeeds {
    result.cost == before.cost_of(result.order, switch_cost)
      and are_runs_of(result.runs, before.kinds_of(result.order))
  }

  claim if succeeds {
    before.is_unbeaten(result.order, result.cost, result.is_proven_best, switch_cost, budget)
  }

  spec front = @front(@waiting.size)
  proof kinds_match(before, front)
  plan = @reorder(switch_cost, budget)
  proof positions_match(before, front, plan.order, @waiting.items())
  proof stays_unbeaten(before, front, plan, @standing(), switch_cost, budget)
  Replan {
    order: @order(),
    runs: plan.runs,
    cost: plan.cost,
    saving: plan.saving,
    is_proven_best: plan.is_proven_best,
  }
}

// Runs the first item of the standing order, and returns its number, or none if nothing is waiting.
pub fn LiveQueue.run_first(edit self) -> Int? {
  spec standing = (old self).standing()

  claim never panics
  claim result == standing.first()
  claim if result is some(number) {
    @has_run_since(old self, [number]) and @standing() == standing[1..]
  } else {
    @has_run_since(old self, [])
  }

  proof only_entries_wait(@items, @ran, @waiting.items())
  entry = try @waiting.pop_front()
  @ran = proof_only(@ran + [entry.number])
  prove @ran + @standing() == old @ran + standing
  @current_kind = entry.kind
  entry.number
}

// Runs this item next, wherever it stands. The others keep their standing order if that's still
// allowed, and otherwise get one that is, which may cost more.
pub fn LiveQueue.run(edit self, number: Int) fails Refusal {
  spec before = old self
  spec is_waiting = before.is_waiting(number)
  spec is_early = is_waiting and before.ran.size < number - before.items[number].earlier
  spec is_behind = is_waiting and any other in 0..number {
    before.is_waiting(other) and before.items[other].kind == before.items[number].kind
  }

  claim never panics
  claim terminates
  claim (fails :not_waiting) == not is_waiting
  claim (fails :too_early) == is_early
  claim (fails :behind_its_kind) == (is_behind and not is_early)
  claim if fails { identical(self, before) and not before.can_run(number) }
  claim if succeeds { @has_run_since(before, [number]) }
  claim if succeeds and before.standing().find(number) is some(at) {
    others = before.standing().without(at)
    if before.allows([number] + others) { @standing() == others }
  }

  spec entries = @waiting.items()
  proof entries_are_in_place(@items, @ran, entries)
  proof only_entries_wait(@items, @ran, entries)
  at = @position_of(number) else fail :not_waiting

  // The items behind it keep their places, since moving them could make no room further forward.
  front = @front(at + 1)
  prove is_behind == any ahead in 0..at { front[ahead].kind == front[at].kind }
  prove every order: List<Int> {
    if @allows(order) and order.first() == number { has_room_to_jump(front) }
  } by {
    allowed_start_has_room(@items, @ran, entries, front, @front(@waiting.size), order)
  }

  proof if @allows([number] + @standing().without(at)) { all_can_wait(@items, @ran, entries, at) }

  if front[at].earlier < at { fail :too_early }
  if front[..at].any(item => item.kind == front[at].kind) { fail :behind_its_kind }
  order = jump.last_to_front(front) else fail :strands_others

  @rearrange(proof_only(front), order)
  _ = @run_first()
}

// Gives a waiting item another kind from now on. The standing order stays if it's still allowed.
// Otherwise the waiting items get one that is, which may cost more.
pub fn LiveQueue.change_kind(edit self, number: Int, take kind: Kind) fails ChangeRefusal {
  spec before = old self
  spec is_waiting = before.is_waiting(number)

  claim never panics
  claim terminates
  claim (fails :not_waiting) == not is_waiting
  claim (fails :out_of_order)
    == (is_waiting and not any order: List<Int> { before.would_allow(number, kind, order) })

  claim if is_waiting and before.would_allow(number, kind, before.standing()) {
    @standing() == before.standing()
  }

  claim @ran == before.ran and identical(@set_up, before.set_up)
  claim if fails or before.items[number].kind == kind {
    identical(self, before)
  } else {
    identical(@items, with_kind(before.items, number, kind))
      and @kind_since == before.kind_since[..number] + [@ran.size] + before.kind_since[number + 1..]
  }

  proof only_entries_wait(@items, @ran, @waiting.items())
  var found: Int? = none, needs_new_order = false
  for at, entry in @waiting {
    invariant found == @standing()[..at].find(number)
    invariant needs_new_order == any other in 0..at {
      @waiting[other].kind == kind
        and @waiting[other].number != number
        and (other < (found else at)) == (@waiting[other].number > number)
    }

    if entry.number == number {
      found = at
    } else {
      // Items of one kind have to stand in order of arrival. So one of the new kind is in the way
      // if it stands ahead of the changed item but arrived after it, or stands behind but arrived
      // before.
      stands_ahead = found is none
      arrived_after = entry.number > number
      if stands_ahead == arrived_after and entry.kind == kind { needs_new_order = true }
    }
  }

  at = found else fail :not_waiting
  if @waiting[at].kind == kind { return }

  spec items = with_kind(@items, number, kind)
  if needs_new_order {
    @waiting = Deque.of(@repaired(at, kind) else fail :out_of_order)
  } else {
    @waiting[at].kind = kind
  }

  @items = proof_only(items)
  @kind_since = proof_only(@kind_since[..number] + [@ran.size] + @kind_since[number + 1..])
}

// The waiting items in some allowed order, if there is one, once the one at `at` has this kind.
fn LiveQueue.repaired(self, at: Int, kind: Kind) -> List<Entry<Kind>>? {
  spec items = with_kind(@items, @waiting[at].number, kind)

  proved require 0 <= at < @waiting.size
  claim never panics
  claim terminates
  claim if result is some(entries) { is_shift(items, @ran, entries) }
  claim if result is none {
    every order: List<Int> { not can_follow(items, @ran, order) }
  }

  proof entries_are_in_place(@items, @ran, @waiting.items())
  proof only_entries_wait(@items, @ran, @waiting.items())
  var entries = @waiting.map(entry => entry)
  entries[at].kind = kind
  prove numbers_of(entries) == @standing()
  prove are_entries_of(entries, items)
  prove are_waiting(entries, items, @ran)
  entries.sort_by_int(entry => entry.number)
  prove are_waiting(entries, items, @ran)
  prove repair.are_in_turn(entries, @ran.size)
  proof allowed_is_on_time(items, @ran, entries)
  order = try repair.allowed_order(entries, @arrivals - @waiting.size)
  proof on_time_is_allowed(items, @ran, entries, order)
  order.map(index => entries[index])
}

fn LiveQueue.position_of(self, number: Int) -> Int? {
  claim never panics
  claim result == @standing().find(number)

  for at, entry in @waiting {
    if entry.number == number { return at }
  }

  none
}

// This is apart from `replan` because an importer may have to prove the claims of any function that
// changes a field or meets a `proved require`. One whose costs may panic couldn't prove `replan`'s.
fn LiveQueue.reorder(
  edit self,
  switch_cost: pure fn(Kind, Kind) -> Cost,
  budget: Size,
) -> Plan<Kind> fails CostOverflow {
  front = @front(@waiting.size)
  plan = plan_after(@current_kind, front, @order(), switch_cost, budget)
  @rearrange(proof_only(front), plan.order)

  // Otherwise one burst of arrivals would hold its memory for as long as the line runs.
  @waiting.shrink_to_fit()
  plan
}

// The first `count` items of the standing order, as a queue of their own. Their limits are what's
// left of them, counted from where each one stands.
fn LiveQueue.front(self, count: Size) -> List<Item<Kind>> {
  require count <= @waiting.size
  claim never panics
  claim result.size == count and is_front(result, @waiting.items(), @ran.size)

  next_place = @arrivals - @waiting.size
  List.filled_by(count, at => {
    entry = @waiting[at]
    place = next_place + at
    Item { kind: entry.kind, earlier: min(place - entry.earliest, at), later: entry.latest - place }
  })
}

// Reorders the front of the standing order. `order` has positions in it, and not numbers.
fn LiveQueue.rearrange(edit self, front: ProofOnly<List<Item<Kind>>>, order: [Int]) {
  spec entries = old @waiting.items()

  proved require is_front(front, @waiting.items(), @ran.size), keeps_rules(front, order)
  claim never panics
  claim @has_run_since(old self, []) and is_rearranged(@waiting.items(), entries, order)

  moved = order.map(at => @waiting[at])
  for at, entry in moved {
    invariant is_rearranged(@waiting.items(), entries, order[..at])

    @waiting[at] = entry
  }

  proof stays_allowed(@items, @ran, entries, front, order, @waiting.items())
}
