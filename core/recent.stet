// The last moments of the input, which a late press reaches back into.

import ./mix { muted, silence }
import ./resident

// A ring, which begins as silence. `next` is where the next sample goes, over the oldest.
pub type Recent { samples: List<F32>, next: Size = 0 } where next < samples.size

// The samples in the order that they were played.
pub spec fn Recent.in_order(self) -> [F32] {
  opaque

  claim result.size == @samples.size

  @samples[@next..] + @samples[..@next]
}

// Keeps at least `size` samples.
pub fn Recent.new(size: Size) -> Recent {
  claim result.in_order().size >= size
  claim every sample in result.in_order() { sample == 0.0 }

  Recent { samples: resident.filled(max(size, 1), F32(0)) }
}

pub fn Recent.add(edit self, input: [F32]) {
  claim never panics
  claim identical(@in_order(), ((old self).in_order() + input)[input.size..])

  kept = input.last_items(@samples.size)
  before_end = @samples.size - @next
  if kept.size < before_end {
    @samples[@next..][..kept.size].copy_from(kept)
    @next += kept.size
  } else {
    @samples[@next..].copy_from(kept[..before_end])
    @next = kept.size - before_end
    @samples[..@next].copy_from(kept[before_end..])
  }
}

pub fn Recent.add_silence(edit self, size: Size) {
  claim never panics
  claim identical(@in_order(), ((old self).in_order() + silence(size))[size..])

  kept = min(size, @samples.size)
  before_end = @samples.size - @next
  if kept < before_end {
    @samples[@next..][..kept].fill(0.0)
    @next += kept
  } else {
    @samples[@next..].fill(0.0)
    @next = kept - before_end
    @samples[..@next].fill(0.0)
  }
}

// Adds the input, with silence in place of its first `on_its_way` samples.
pub fn Recent.add_muted(edit self, input: [F32], on_its_way: Size) {
  require on_its_way <= input.size
  claim never panics
  claim identical(@in_order(), ((old self).in_order() + muted(input, on_its_way))[input.size..])

  @add_silence(on_its_way)
  @add(input[on_its_way..])
}

// Returns the newest samples in the order that they were played, as two runs.
pub fn Recent.last(self, size: Size) -> ([F32], [F32]) {
  require size <= @samples.size
  claim never panics
  claim identical(result.0 + result.1, @in_order()[@samples.size - size..])

  newer = min(size, @next)
  (@samples.last_items(size - newer), @samples[@next - newer..@next])
}
