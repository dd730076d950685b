test "a retired number isn't reused while a mark still needs it" {
  var pool = Pool.new(1)
  expect pool.acquire(pool.now) == 0
  mark = pool.now
  pool.retire(0)
  expect pool.acquire(mark) is none
  expect pool.acquire(pool.now) == 0
}

type Action = acquire | retire(u8) | mark | rewind | give_up_oldest | clear
type SmallSize = Int where 1 <= it <= 4
data Saved { mark: Mark, in_use: List<Id>, pool: ProofOnly<Pool> }

test "it agrees with plain lists of the numbers in use" (size: SmallSize, actions: List<Action>) {
  var pool = Pool.new(size), in_use = List<Id>(), saved = List<Saved>()

  // This is every number that was in use at some time since the oldest mark, once for each mark.
  var held = List<List<Id>>()

  // The repeats take the queue around its ring.
  for action in actions.repeat(8) {
    oldest = saved.first()?.mark else pool.now
    taken = Set.of(in_use + held.flatten())
    expect pool.free_count(oldest) == size - taken.size

    match action {
      :acquire => if pool.acquire(oldest) is some(id) {
        expect id < size and not taken.has(id)
        in_use.push(id)
        if edit held.last() is some(ids) { ids.push(id) }
      } else {
        expect taken.size == size
      }
      :retire(pick) => if not in_use.is_empty() {
        pool.retire(in_use.remove(Int(pick) % in_use.size))
      }
      :mark => {
        saved.push(Saved { mark: pool.now, in_use, pool: proof_only(pool) })
        held.push(in_use)
      }
      :rewind => if saved.pop() is some(state) {
        expect in_use.all(id => pool.is_newer(id, state.mark) != state.in_use.has(id))
        pool.rewind(state.mark, state.pool)
        in_use = state.in_use
        _ = held.pop()
      }
      :give_up_oldest => if not saved.is_empty() {
        _ = saved.remove(0)
        _ = held.remove(0)
      }
      :clear => {
        pool.clear()
        (in_use, saved, held) = ([], [], [])
      }
    }
  }
}
