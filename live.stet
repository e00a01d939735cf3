// Keeps a plan up to date while the line runs. It only remembers the items that are waiting.

import ./rules { Item }

// A waiting item, and the first and last places that it may take.
type Entry<Kind> { number: Int, kind: Kind, earliest: Int, latest: Int }

// Items are numbered from 0 as they arrive, and an item's place is how many ran before it.
pub type LiveQueue<Kind: Key + Copy> {
  waiting: Deque<Entry<Kind>>,  // In their standing order.
  arrivals: Int,
  current_kind: Kind?,  // The kind that ran last, or else the one that was set up.
}

// `set_up` is the kind that the line is already set up for, if any.
pub fn LiveQueue.new(take set_up: Kind? = none) -> LiveQueue<Kind> {
  LiveQueue { waiting: Deque(), arrivals: 0, current_kind: set_up }
}

// Puts an item at the end of the standing order, and returns its number.
pub fn LiveQueue.add(edit self, take item: Item<Kind>) -> ignorable Int {
  number = @arrivals
  @arrivals += 1

  // Places are Ints that start at 0, so these bounds rule out none that the limits allow.
  earliest = max(number - item.earlier, 0)
  latest = number.saturating_add(item.later)
  @waiting.push_back(Entry { number, kind: item.kind, earliest, latest })
  number
}

// The standing order, as the waiting items' numbers.
pub fn LiveQueue.order(self) -> List<Int> { @waiting.map(entry => entry.number) }

pub fn LiveQueue.waiting_count(self) -> Int { @waiting.size }

// Runs the first item of the standing order, and returns its number, or none if nothing is waiting.
pub fn LiveQueue.run_first(edit self) -> Int? {
  entry = try @waiting.pop_front()
  @current_kind = entry.kind
  entry.number
}
