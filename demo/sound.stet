// Makes, draws and saves the demo's sound.

import math { tau }

pub const sample_rate = 48_000
const note_size = sample_rate * 45 / 100

// `pitch` is a MIDI note number.
pub data Note { start: Size, pitch: Int }

pub fn pluck(notes: [Note], size: Size) -> List<F32> {
  var samples = List.filled(size, F32(0))
  for note in notes {
    hertz = 440.0 * (F64(note.pitch - 69) / 12.0).exp2()
    for i in 0..note_size {
      phase = tau * hertz * F64(i) / F64(sample_rate)
      fade = (1.0 - F64(i) / F64(note_size)).powi(2)
      tone = phase.sin() + fade * (0.5 * (2.0 * phase).sin() + 0.3 * (3.0 * phase).sin())
      samples[note.start + i] += F32(0.15 * fade * tone)
    }
  }

  samples
}

// One character for each run of samples, as tall as its peak.
pub fn outline(samples: [F32], run_size: Size) -> Text {
  bars = "▁▂▃▄▅▆▇█".char_list()
  var text = ""
  for run in samples.chunks(run_size) {
    var peak = F32(0)
    for sample in run { peak = max(peak, sample.abs()) }
    text.push_char(bars[(peak.sqrt() * 10.0).to_int_clamped(0, bars.size - 1)])
  }

  text
}

// A mono WAV file of 32-bit floats.
pub fn wav(samples: [F32]) -> List<u8> {
  data_size = u32(4 * samples.size)
  var file = copy "RIFF".bytes
  file.put_le32(36 + data_size)
  file.extend("WAVEfmt ")
  file.put_le32(16)  // the size of the six fields below
  file.put_le16(3)   // floats
  file.put_le16(1)   // channels
  file.put_le32(sample_rate)
  file.put_le32(4 * sample_rate)  // bytes a second
  file.put_le16(4)                // bytes a sample
  file.put_le16(32)               // bits a sample
  file.extend("data")
  file.put_le32(data_size)
  for sample in samples { file.put_le32(sample.bits()) }
  file
}
