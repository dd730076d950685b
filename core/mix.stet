// The loops over samples.

import ./span { wrap }

// What a sample of the loop becomes when another is played over it. Silence changes no bit of it,
// not even the sign of a zero, so it makes no difference whether a silent stretch is skipped.
pub spec fn mixed(sample: F32, played: F32) -> F32 {
  if played == 0.0 { sample } else { sample + played }
}

// The loop once some input has been played over it from `start`. Each sample of the input goes in
// once, one place after the last, and the loop's end leads back to its start.
pub spec fn layered(sound: [F32], start: Int, input: [F32]) -> [F32] {
  claim result.size == sound.size

  if input.size == 0 or sound.size == 0 { return sound }
  last = input.size - 1
  so_far = layered(sound, start, input[..last])
  place = wrap(start + last, sound.size)
  so_far.with_item_at(place, mixed(so_far[place], input[last]))
}

// What's heard at one sample of that input: the loop, with all that was played before that sample,
// `lead` places past where it lands.
pub spec fn heard(sound: [F32], start: Int, input: [F32], at: Int, lead: Int) -> F32 {
  opaque
  if not 0 <= at <= input.size { return 0.0 }
  layered(sound, start, input[..at]).get(wrap(start + at + lead, sound.size)) else 0.0
}

pub spec fn silence(size: Int) -> [F32] {
  claim result.size == max(size, 0)
  claim every sample in result { identical(sample, F32(0)) }

  range_list(0, size).map(_ => F32(0))
}

// The input with silence in place of its first samples.
pub spec fn muted(input: [F32], count: Int) -> [F32] {
  claim result.size == input.size

  size = count.clamp(0, input.size)
  silence(size) + input[size..]
}

pub fn is_silent(samples: [F32]) -> Bool {
  claim result == every sample in samples { sample == 0.0 }

  // Vectors are only worth their call on a long run that begins with silence.
  if samples.size >= 32 and samples[0] == 0.0 { return is_silent_by_vectors(samples) }
  samples.all(sample => sample == 0.0)
}

simd fn is_silent_by_vectors(samples: [F32]) -> Bool { samples.all(sample => sample == 0.0) }

pub simd fn add(edit samples: [F32], input: [F32]) {
  require input.size == samples.size
  claim every i in 0..samples.size { identical(samples[i], mixed((old samples)[i], input[i])) }

  for i in 0..samples.size {
    samples[i] = if input[i] == 0.0 { samples[i] } else { samples[i] + input[i] }
  }
}

// Input that doesn't pass the loop's end is added to one run of it.
pub proof fn layer_within_a_pass(sound: [F32], start: Int, input: [F32]) {
  require 0 <= start, start + input.size <= sound.size
  claim every place in 0..sound.size {
    identical(
      layered(sound, start, input)[place],
      if start <= place < start + input.size {
        mixed(sound[place], input[place - start])
      } else {
        sound[place]
      },
    )
  }

  if input.size > 0 { layer_within_a_pass(sound, start, input[..input.size - 1]) }
}

// It makes no difference how the input is cut into blocks.
pub proof fn layer_in_parts(sound: [F32], start: Int, first: [F32], second: [F32]) {
  claim identical(
    layered(sound, start, first + second),
    layered(layered(sound, start, first), wrap(start + first.size, sound.size), second),
  )

  if second.size > 0 {
    layer_in_parts(sound, start, first, second[..second.size - 1])
    span.wraps_in_stages(start + first.size, second.size - 1, sound.size)
  }
}

pub proof fn silence_adds_nothing(sound: [F32], start: Int, input: [F32]) {
  require every sample in input { sample == 0.0 }
  claim identical(layered(sound, start, input), sound)
}

// Until the loop's end, nothing is heard of what's being played.
pub proof fn heard_within_a_pass(sound: [F32], start: Int, input: [F32], done: Int, size: Int) {
  spec so_far = layered(sound, start, input[..done])
  spec place = wrap(start + done, sound.size)

  require 0 <= done, 0 <= size, done + size <= input.size, place + size <= sound.size

  claim every at in done..done + size {
    identical(heard(sound, start, input, at, 0), so_far[place + at - done])
  } by {
    layer_in_parts(sound, start, input[..done], input[done..at])
    layer_within_a_pass(so_far, place, input[done..at])
  }
}

// Input leaves alone the places that it hasn't come to.
pub proof fn layer_stops_short(sound: [F32], start: Int, input: [F32], distance: Int) {
  require 0 <= start < sound.size, input.size <= distance < sound.size

  spec place = wrap(start + distance, sound.size)
  claim identical(layered(sound, start, input)[place], sound[place])

  if input.size > 0 {
    layer_stops_short(sound, start, input[..input.size - 1], distance)
  }
}

// Input that's no longer than the loop adds just one of its samples to each place.
pub proof fn layer_adds_once(sound: [F32], start: Int, input: [F32], at: Int) {
  require 0 <= start < sound.size, 0 <= at < input.size <= sound.size

  spec place = wrap(start + at, sound.size)
  claim identical(layered(sound, start, input)[place], mixed(sound[place], input[at]))

  rest = input[..input.size - 1]
  if at < rest.size {
    layer_adds_once(sound, start, rest, at)
  } else {
    layer_stops_short(sound, start, rest, at)
  }
}

// Output that runs ahead has none of the input until it comes round to where that began. From then
// on, it has what the input left there.
pub proof fn heard_ahead(sound: [F32], start: Int, input: [F32], at: Int, lead: Int) {
  require 0 <= start < sound.size, 0 <= at < input.size, lead >= 0

  spec ahead = lead % sound.size
  spec earlier = at - (sound.size - ahead)
  claim identical(
    heard(sound, start, input, at, lead),
    if earlier < 0 {
      sound[wrap(start + ahead + at, sound.size)]
    } else {
      mixed(heard(sound, start, input, earlier, 0), input[earlier])
    },
  )

  span.wraps_past_whole_turns(start + at, lead, sound.size)
  if earlier < 0 {
    layer_stops_short(sound, start, input[..at], ahead + at)
  } else {
    passed = input[..earlier + 1]
    since = input[earlier + 1..at]
    next = wrap(start + passed.size, sound.size)
    place = wrap(start + earlier, sound.size)
    span.wraps_in_stages(start + passed.size, sound.size - 1, sound.size)

    // The output has come round to where `earlier` landed, and no input since has reached it again.
    prove wrap(start + at + lead, sound.size) == place
    layer_in_parts(sound, start, passed, since)
    layer_stops_short(layered(sound, start, passed), next, since, sound.size - 1)
  }
}

// It makes no difference how the input is cut into blocks, even if it's muted at first.
pub proof fn mute_in_parts(sound: [F32], start: Int, first: [F32], second: [F32], on_its_way: Int) {
  spec early = muted(first, on_its_way)
  spec rest = muted(second, max(on_its_way - first.size, 0))
  claim identical(
    layered(sound, start, muted(first + second, on_its_way)),
    layered(layered(sound, start, early), wrap(start + first.size, sound.size), rest),
  )

  layer_in_parts(sound, start, early, rest)
}

// Input that's muted at first is the same as the rest of it, played that much later.
pub proof fn layer_past_silence(sound: [F32], start: Int, input: [F32], on_its_way: Int) {
  require 0 <= on_its_way <= input.size
  claim identical(
    layered(sound, start, muted(input, on_its_way)),
    layered(sound, wrap(start + on_its_way, sound.size), input[on_its_way..]),
  )

  layer_in_parts(sound, start, silence(on_its_way), input[on_its_way..])
  silence_adds_nothing(sound, start, silence(on_its_way))
}
