// The loops over samples.

pub fn is_silent(samples: [F32]) -> Bool { samples.all(sample => sample == 0.0) }

pub simd fn add(edit samples: [F32], input: [F32]) {
  require input.size == samples.size

  for i in 0..samples.size { samples[i] += input[i] }
}
