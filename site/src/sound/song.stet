// The four bars that the band plays over and over, made as one recording for each source.
import math { tau }
import random
import ../rules/band { Source }

pub const sample_rate = 22_050

// A beat is 0.6 seconds, which the meters and the band's movements keep time with.
const samples_a_beat = 13_230
const song_size = 16 * samples_a_beat

// Pitches are MIDI note numbers. The chords are G, E minor, C and D, with the bass note first.
const chords = [[43, 55, 59, 62], [40, 55, 59, 64], [48, 55, 60, 64], [50, 54, 57, 62]]

// Each note has its first beat, its length in beats and its pitch.
const melody = [
  (0.0, 1.0, 67), (1.0, 0.5, 69), (1.5, 1.5, 71), (3.0, 1.0, 74),
  (4.0, 1.5, 71), (5.5, 0.5, 69), (6.0, 1.5, 67),
  (8.0, 1.0, 64), (9.0, 0.5, 67), (9.5, 1.5, 72), (11.0, 1.0, 71),
  (12.0, 2.0, 69), (14.0, 1.25, 66),
]

// The recording peaks at exactly 1, so that a meter's level is its volume.
pub fn recording(source: Source) -> List<F32> {
  var track = List.filled(song_size, 0.0)
  match source {
    :voice => sing(edit track)
    :guitar => pick_guitar(edit track)
    :keys => play_keys(edit track)
    :drums => play_drums(edit track)
  }

  peak = track.map(sample => sample.abs()).max() else panic("the song is empty")
  track.map(sample => F32(sample / peak))
}

pub fn white_noise() -> List<F32> {
  var generator = random.new(1)
  List.filled_by(2 * sample_rate, _ => F32(generator.float() * 2.0 - 1.0))
}

// Adds a note, whose `wave` is a function of the seconds since it began. It fades in and out, so
// that it doesn't click, and one that runs past the end comes round to the start.
fn add_note(edit track: List<F64>, beat: F64, beats: F64, wave: fn(F64) -> F64) {
  start = (beat * F64(samples_a_beat)).to_int_clamped(0, song_size)
  size = (beats * F64(samples_a_beat)).to_int_clamped(0, song_size)
  for index in 0..size {
    fade = min(F64(index) / 40.0, F64(size - index) / 900.0)
    track[(start + index) % song_size] += wave(F64(index) / F64(sample_rate)) * min(fade, 1.0)
  }
}

fn radians_a_second(pitch: Int) -> F64 { tau * 440.0 * (F64(pitch - 69) / 12.0).exp2() }

// A sine wave that's bent by itself. The greater its brightness, the more overtones it has.
fn tone(phase: F64, brightness: F64) -> F64 { (phase + brightness * phase.sin()).sin() }

fn decay(time: F64, rate: F64) -> F64 { (-time * rate).exp() }

fn sing(edit track: List<F64>) {
  for (beat, beats, pitch) in melody {
    speed = radians_a_second(pitch)
    add_note(edit track, beat, beats, time => {
      vibrato = min(time * 2.0, 1.0) * (tau * 5.5 * time).sin()
      tone(speed * time + vibrato, 1.1) * (1.0 - decay(time, 25.0))
    })
  }
}

fn pick_guitar(edit track: List<F64>) {
  for bar, chord in chords {
    for step, string in [0, 2, 1, 3, 0, 3, 2, 1] {
      speed = radians_a_second(chord[string])
      beat = F64(bar * 4) + F64(step) / 2.0
      add_note(
        edit track,
        beat,
        1.5,
        time => tone(speed * time, 4.0 * decay(time, 6.0)) * decay(time, 4.0),
      )
    }
  }
}

fn play_keys(edit track: List<F64>) {
  for bar, chord in chords {
    for pitch in chord {
      speed = radians_a_second(pitch)
      for (offset, beats) in [(0.0, 2.5), (2.5, 1.5)] {
        beat = F64(bar * 4) + offset
        add_note(
          edit track,
          beat,
          beats,
          time => tone(speed * time, decay(time, 2.0)) * decay(time, 0.8),
        )
      }
    }
  }
}

fn play_drums(edit track: List<F64>) {
  var noise = random.new(2)
  for step in 0..32 {
    beat = F64(step) / 2.0
    add_note(edit track, beat, 0.25, time => hi_hat(time, noise.float() - 0.5))
    if step % 8 is 0 | 4 | 5 { add_note(edit track, beat, 0.6, time => bass_drum(time)) }
    if step % 4 == 2 {
      add_note(edit track, beat, 0.5, time => snare(time, noise.float() - 0.5))
    }
  }
}

fn hi_hat(time: F64, noise: F64) -> F64 { 0.4 * noise * decay(time, 70.0) }

fn snare(time: F64, noise: F64) -> F64 {
  (noise + 0.4 * (tau * 190.0 * time).sin()) * decay(time, 20.0)
}

// Its pitch starts high and falls at once.
fn bass_drum(time: F64) -> F64 {
  (tau * (55.0 * time + 3.0 * (1.0 - decay(time, 35.0)))).sin() * decay(time, 12.0)
}

test "each recording is the same length, peaks at 1, and joins up with its own start" {
  samples = recording(each(Source.all))
  expect samples.size == 211_680 and samples.map(sample => sample.abs()).max() == 1.0
  expect (samples[0] - samples[samples.size - 1]).abs() < 0.05
}
