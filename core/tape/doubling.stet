// Doubling the loop, which only doubles the number of laps.

part of tape

// The doubled loop has to fit even with no chunk shared, or a layer could find none to copy into.
pub fn Tape.has_room_to_double(self) -> Bool {
  proof if @is_closed() { doubling_fits(self) }
  2 * @laps * @phrase.round_up(@chunk_size) <= @max_length()
}

// Makes the loop twice as long, with the head at the same place in either half. This ends any
// layer.
pub fn Tape.double(edit self, to_second_half: Bool) {
  require 2 * @laps <= @chain.max_laps, @has_room_to_double()
  proved require @is_looping()
  claim never panics
  claim @is_looping() and @has_same_memory(old self) and @has_saved(old self)
  claim identical(@sound, old @sound + old @sound) and @phrase == old @phrase
  claim @at() == old @at() + if to_second_half { old @sound.size } else { 0 }
  claim @time == old @time and @recorded_until == old @recorded_until

  // No chunk is copied.
  claim @chunk_pool.now == old @chunk_pool.now

  @push_step()
  spec before = @version()
  if to_second_half { @head.lap += @laps }
  @laps *= 2
  @sound = proof_only(@sound + @sound)
  proof {
    doubling_fits(old self)
    version.doubled_is_valid(before, @version())
    undo_rules.can_undo_in_same_memory(before, @version(), @saved)
  }
}
