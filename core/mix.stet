// The loops over samples.

// What a sample of the loop becomes when another is played over it. Silence changes no bit of it,
// not even the sign of a zero, so it makes no difference whether a silent stretch is skipped.
pub spec fn mixed(sample: F32, played: F32) -> F32 {
  if played == 0.0 { sample } else { sample + played }
}

pub fn is_silent(samples: [F32]) -> Bool {
  claim result == every sample in samples { sample == 0.0 }

  samples.all(sample => sample == 0.0)
}

pub simd fn add(edit samples: [F32], input: [F32]) {
  require input.size == samples.size
  claim every i in 0..samples.size { identical(samples[i], mixed((old samples)[i], input[i])) }

  for i in 0..samples.size {
    samples[i] = if input[i] == 0.0 { samples[i] } else { samples[i] + input[i] }
  }
}
