// Plays the song through the browser's Web Audio, at a given balance.
import browser
import ../rules/band { Source }
import ./balance { Balance }
import ./song

// This leaves room for a mix that's at the desk's ceiling.
const overall_volume = 0.2
const howl_hertz = 1480.0
const glide_seconds = 0.04
const thump_hertz = 180.0
const thump_seconds = 0.4

type Track { drive: GainNode, volume: GainNode }

pub type Player {
  context: AudioContext,
  output: GainNode,
  tracks: List<Track>,
  hiss: GainNode,
  howl: GainNode,
}

// It's silent until it's given a balance.
pub fn Player.new() -> Player {
  context = AudioContext()
  output = GainNode(context, gain: overall_volume)
  limiter = DynamicsCompressorNode(context, threshold: -9, knee: 3, ratio: 20)
  output.connect(limiter)
  limiter.connect(context.destination)

  // Every recording is made before the time is read, so that they all start together.
  loops = Source.all.map(source => looped(context, song.recording(source)))
  start = context.current_time + 0.1
  tracks = loops.map(recording => {
    recording.start(start)
    track_for(context, recording, output)
  })

  noise = looped(context, song.white_noise())
  noise.start()
  whistle = OscillatorNode(context, frequency: howl_hertz)
  whistle.start()

  Player {
    context,
    output,
    tracks,
    hiss: gain_between(context, noise, output),
    howl: gain_between(context, whistle, output),
  }
}

fn looped(context: AudioContext, samples: [F32]) -> AudioBufferSourceNode {
  buffer = AudioBuffer(length: samples.size, sample_rate: song.sample_rate)
  buffer.copy_to_channel(samples, 0)
  AudioBufferSourceNode(context, buffer: buffer, loop_value: true)
}

fn track_for(context: AudioContext, input: AudioNode, output: AudioNode) -> Track {
  // This curve passes samples from -1 to 1 as they are, and flattens the rest.
  clipper = WaveShaperNode(context, curve: [-1.0, 1.0])
  Track {
    drive: gain_between(context, input, clipper),
    volume: gain_between(context, clipper, output),
  }
}

fn gain_between(context: AudioContext, input: AudioNode, output: AudioNode) -> GainNode {
  node = GainNode(context, gain: 0)
  input.connect(node)
  node.connect(output)
  node
}

pub fn Player.play(self, balance: Balance) {
  for index, volumes in balance.tracks {
    @glide(@tracks[index].drive, volumes.drive)
    @glide(@tracks[index].volume, volumes.volume)
  }

  @glide(@hiss, balance.hiss)
  @glide(@howl, balance.howl)
}

// A low note that falls by two octaves as it dies away.
pub fn Player.thump(self, volume: F64) {
  now = @context.current_time
  note = OscillatorNode(@context)
  note.frequency.set_value_at_time(thump_hertz, now)
  note.frequency.exponential_ramp_to_value_at_time(thump_hertz / 4.0, now + thump_seconds)
  fade = gain_between(@context, note, @output)
  fade.gain.set_value_at_time(volume, now)
  fade.gain.exponential_ramp_to_value_at_time(0.001, now + thump_seconds)
  note.start(now)
  note.stop(now + thump_seconds)
}

fn Player.glide(self, node: GainNode, to: F64) {
  node.gain.set_target_at_time(to, @context.current_time, glide_seconds)
}
