// Holds the exact search to a limit on its memory.

// With what pruning takes, the search then stays below 2 GB, even in a development build, whose
// records are larger.
pub const search_limit: Size = 1 << 30

// The search may take its limit again for each this many places that it has begun. The default
// budget needs less than that, so a long queue isn't cut short.
const places_per_limit = 2_048

// The least that a Layer's state, its set and a Trail's step each take in a native build.
const bytes_per_state = 56
const bytes_per_set = 32
const bytes_per_step = 40

// A long list grows by this many items at a time.
const items_per_growth = 1 << 20

// No list has more items than this.
type Count = Int where 0 <= it <= Size.max_items()
type LayerBytes = Int where 0 <= it <= (bytes_per_state + bytes_per_set) * Size.max_items()

// Clearing a layer or pruning the trail frees nothing, so this has the most that each has needed.
// The search has two layers, which take turns at being read and being filled.
pub type Meter {
  max_bytes: Int = 0,
  read_bytes: LayerBytes = 0,
  filled_bytes: LayerBytes = 0,
  most_steps: Count = 0,
}

pub fn Meter.new() -> Meter { Meter {} }

pub inline fn Meter.begin_place(edit self, place: Size, limit: Size) {
  @max_bytes = limit.saturating_mul(1 + place / places_per_limit)
  swap(edit @read_bytes, edit @filled_bytes)
}

// Notes the sizes of the layer that's being filled, and of the trail.
pub inline fn Meter.record(edit self, states: Count, sets: Count, steps: Count) {
  @filled_bytes = max(@filled_bytes, bytes_per_state * states + bytes_per_set * sets)
  @most_steps = max(@most_steps, steps)
}

pub inline fn Meter.is_over_limit(self) -> Bool {
  @read_bytes + @filled_bytes + bytes_per_step * @most_steps > @max_bytes
}

// Call this before each push. A list that doubled could reserve twice the memory that it uses, and
// a limit on memory would count it all.
pub inline fn make_room<T>(edit list: List<T>) {
  claim identical(list, old list)

  if list.size % items_per_growth == 0 and not list.is_empty() {
    list.reserve_exact(items_per_growth)
  }
}
