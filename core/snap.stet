// Where a press near a start takes effect. A start comes every `length` samples, and the last was
// `position` ago. The foot came down `late_by` ago, and `window` is how near counts as near.
//
// A snap only ever makes a layer longer, since making it shorter would lose notes.

must not panic

import ./span { wrap }

// How many samples ago a layer that this press begins should begin.
pub fn reach_back(position: Size, length: Size, late_by: Size, window: Size) -> Int {
  require position < length
  spec foot = wrap(position - late_by, length)
  claim result == late_by + if foot <= window { foot } else { 0 }

  // Nothing that was played after the foot came down is left out, and the history is long enough.
  claim late_by <= result <= late_by + window

  // It moves only to a start, and it does whenever one had just gone by.
  claim result == late_by or is_start(position - result, length)
  claim every ago in late_by..=late_by + window {
    if is_start(position - ago, length) { is_start(position - result, length) and result <= ago }
  }

  since_start = (position - late_by).floor_mod(length)
  if since_start <= window { late_by + since_start } else { late_by }
}

// Says whether the first start from where the foot came down is near, and is still to come.
pub fn is_ahead_of_start(position: Size, length: Size, late_by: Size, window: Size) -> Bool {
  require position < length

  position > late_by and late_by + (length - position) <= window
}

spec fn is_start(position: Int, length: Int) -> Bool { length > 0 and position % length == 0 }
