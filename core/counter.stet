// Counts of samples and of slots, which go up until the loop is cleared.

// That many samples would take three million years at 48 kHz.
pub const limit = 1 << 62

pub fn add(count: Int, more: Size) -> Int {
  claim result == count + more and result <= limit

  if count > limit - more { overflow() }
  count + more
}

// This is the only panic that a good call of the looper can reach.
pub fn overflow() -> never { panic("a count passed 2^62") }
