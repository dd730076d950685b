// Samples like those of real audio, which lie between -1 and 1 and fade to almost nothing.

import looper { Looper, Settings }
import ./helpers { audio_of, looping, play_audio, small }

// A note that swings both ways, and dies away from full scale to the least F32 above 0.
fn fading_note() -> List<F32> { List.filled_by(150, i => F32((-0.5).powi(i))) }

fn bits(samples: [F32]) -> List<u32> { samples.map(sample => sample.bits()) }

const roomy = Settings { ..small, memory: 400, max_late: 150 }

test "a layer keeps the quiet end of a note, whether or not the press was late" {
  note = fading_note()
  late_by = each(0, 75, 150)
  var looper = looping(List.filled(note.size, 0), roomy)
  _ = play_audio(edit looper, note[..late_by])
  looper.press(late_by)
  _ = play_audio(edit looper, note[late_by..])
  looper.press()
  expect note.all(sample => sample != 0.0)
  expect bits(audio_of(looper)) == bits(note)
  expect bits(play_audio(edit looper, List.filled(note.size, F32(0)))) == bits(note)
}

test "one faint sample is enough for a layer to keep, wherever it falls in a long block" {
  place = each(0..70)
  var input = List.filled(70, F32(0))
  input[place] = each(F32.from_bits(1), F32(-0.00001))
  var looper = looping(List.filled(70, 0), Settings { ..roomy, chunk_size: 128 })
  looper.press()
  _ = play_audio(edit looper, input)
  expect bits(audio_of(looper)) == bits(input)
}

test "the first take is kept bit for bit, and undo gives back every bit" {
  phrase = fading_note() + [F32(-0.0), F32.nan(), F32.infinity()]
  var looper = Looper(roomy)
  looper.press()
  _ = play_audio(edit looper, phrase)
  looper.press()
  expect bits(audio_of(looper)) == bits(phrase)

  looper.press()
  _ = play_audio(edit looper, List.filled(phrase.size, F32(0.3)))
  looper.undo()
  expect bits(audio_of(looper)) == bits(phrase)
}

test "a silent sample of a layer changes no bit, even beside a loud one" {
  var looper = Looper(small)
  looper.press()
  _ = play_audio(edit looper, [-0.0, 0.25])
  looper.press()
  looper.press()
  _ = play_audio(edit looper, [0.0, 0.5])
  expect bits(audio_of(looper)) == bits([-0.0, 0.75])
}
