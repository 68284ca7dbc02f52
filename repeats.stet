// Stores a sequence of items only once if it keeps coming up, as most do between two regular grids.

// Where a recent sequence with each hash begins.
pub type Repeats { starts: [u32; 1024] = [0; 1024] }

pub fn Repeats.new() -> Repeats { Repeats {} }

// Returns where to find the items that have just been appended from `start` on. If they repeat a
// recent sequence, they're removed again.
pub fn Repeats.share<T: Equal + Plain>(
  edit self,
  edit items: List<T>,
  start: u32,
  hash: u64,
) -> u32 {
  require start <= items.size
  claim result <= start <= items.size and items[..start] == (old items)[..start]
  claim items[result..].starts_with((old items)[start..])

  edit recent = @starts[hash >> 54]
  end = recent + (items.size - start)
  if end <= start and items[recent..end] == items[start..] {
    items.truncate(start)
  } else {
    recent = start
  }

  recent
}

// Adds a number to a hash. The top bits are the best mixed.
pub fn mix(hash: u64, n: Int) -> u64 {
  (hash.rotate_left(23) ^ u64.wrap(n)) *% 0x9e37_79b9_7f4a_7c15
}
