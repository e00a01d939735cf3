// The queues and costs that the tests and the scripts share.
import changeover { Cost, Item, Places }

// `plan` is proved never to panic for each of a script's calls, so a cost mustn't overflow.
pub type Width = Int where 0 <= it < 1_000_000_000

pub fn width_cost(from: Width, to: Width) -> Cost { (from - to).abs() }

// Widths that look random, but are easy to work out by hand.
pub fn cubes(size: Size, kinds: Size) -> List<Width> {
  List.filled_by(size, at => at.pow(3) % 1_009 % kinds)
}

// A queue in which every item may move as far each way.
pub fn with_limits<Kind: Copy>(kinds: [Kind], limit: Places) -> List<Item<Kind>> {
  kinds.map(kind => Item { kind, earlier: limit, later: limit })
}
