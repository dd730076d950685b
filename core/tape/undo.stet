// Saving an undo step, and going back to it.

part of tape

fn Tape.push_step(edit self) {
  proved require @is_looping()
  claim never panics
  claim @is_looping() and @has_saved(old self) and @has_same_memory(old self)
  claim identical(self, Tape { ..old self, history: @history, saved: @saved })
  claim @saved[@saved.size - 1].replaced.count == 0
  claim identical(@saved[@saved.size - 1].version, @version())

  if @history.size == @history.capacity() { @drop_oldest_step() }
  proof undo_rules.can_save(@version(), @saved)
  @saved = proof_only(@saved + [Saved { version: @version(), replaced: Span {} }])
  @history.push(Step {
    before: @marks(),
    laps_before: @laps,
    recorded_until_before: @recorded_until,
  })
}

// Takes back the newest step, and leaves the head at the same place in the music.
pub fn Tape.undo(edit self) {
  require @undo_steps() > 0
  proved require @is_looping()
  claim never panics
  claim links_followed() <= 2
  claim @is_looping() and @has_same_memory(old self) and @time == old @time
  claim identical(@past() + [@snapshot()], old @past()) and @phrase == old @phrase
  claim @at() == wrap(old @at(), @sound.size)

  spec before = @version()
  spec steps = @saved
  spec newest = steps[steps.size - 1]
  spec then = newest.version
  prove then.is_valid() and undo_rules.keeps(before, newest) and undo_rules.follows(before, newest)
  step = @history.pop()
  @head.link = @link_before(step, @head.link)
  prove then.chain.order.get(@index_of(@head)) == @head.link
  start = @link_before(step, @chain.start)
  @chain.restore(step.replaced, start, proof_only(then.chain.order), proof_only(newest.replaced))
  @link_pool.rewind(step.before.links, proof_only(then.link_pool))
  @chunk_pool.rewind(step.before.chunks, proof_only(then.chunk_pool))
  @laps = step.laps_before
  @head.lap %= @laps
  @recorded_until = step.recorded_until_before

  @sound = proof_only(then.sound)
  @homes = proof_only(then.homes)
  @saved = proof_only(steps[..steps.size - 1])
  proof {
    undo_rules.undone_is_valid(@version(), before, newest)
    undo_rules.can_undo_further(@version(), before, steps)
    span.wraps_by_laps(old @head.lap, @head.in_phrase, @phrase, @laps)
  }
}

// The link that was in this one's place before the newest step.
fn Tape.link_before(self, step: Step, link: Id) -> Id {
  if @link_pool.is_newer(link, step.before.links) { @chain.original(link) } else { link }
}

fn Tape.marks(self) -> Marks { Marks { chunks: @chunk_pool.now, links: @link_pool.now } }
