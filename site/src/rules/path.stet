// Follows a signal from its source to a speaker. Each stage's function starts from the one before
// it, and fails with the first gap on the way.
import ./band { Listener, Part, Source }
import ./desk { Bus, Strip, aux_of, off }
import ./rig { Rig }
import ./signal { Signal, ceiling, combined, inaudible }

// A source's own hiss is this far below it, and the desk adds more at two stages.
const source_quietness = 60
const input_hiss = -45
const mix_hiss = -48

pub table Stage | label: Str {
  source        | "Source"
  cable         | "Cable"
  gain          | "Gain"
  mute          | "Mute"
  fader         | "Fader"
  send          | "Send"
  mix           | "Mix"
  master        | "Master"
  speaker       | "Speaker"
}

// Each way to lose a signal, and the stage at which it's lost.
pub table Gap       | stage: Stage {
  unplugged         | :cable
  broken_line       | :cable
  no_phantom        | :cable
  muted             | :mute
  fader_down        | :fader
  not_in_main       | :send
  send_down         | :send
  master_muted      | :master
  master_down       | :master
  speaker_unplugged | :speaker
  speaker_off       | :speaker
}

fn strip_for(rig: Rig, source: Source) -> Strip {
  channel = rig.channel_of(source) else fail Gap.unplugged
  if rig.broken_line == channel { fail Gap.broken_line }
  rig.strips[channel]
}

fn bus_for(rig: Rig, listener: Listener) -> Bus {
  rig.bus_of(listener) else fail Gap.speaker_unplugged
}

fn at_source(source: Source) -> Signal {
  Signal { level: source.level, hiss: source.level - source_quietness }
}

fn after_cable(rig: Rig, source: Source) -> Signal {
  strip = strip_for(rig, source)
  if source.needs_phantom and not strip.has_phantom { fail Gap.no_phantom }
  at_source(source)
}

fn after_gain(rig: Rig, source: Source) -> Signal {
  driven = after_cable(rig, source).amplified(strip_for(rig, source).gain)
  driven.clipped(driven.level).with_hiss(input_hiss)
}

fn after_mute(rig: Rig, source: Source) -> Signal {
  input = after_gain(rig, source)
  if strip_for(rig, source).is_muted { fail Gap.muted }
  input
}

// A mix that doesn't follow the faders takes its signals from just before them.
pub fn follows_faders(rig: Rig, bus: Bus) -> Bool {
  aux = aux_of(bus) else return true
  rig.is_post_fader(aux)
}

pub fn skips_faders(rig: Rig, listener: Listener) -> Bool {
  rig.bus_of(listener) is some(bus) and not follows_faders(rig, bus)
}

fn after_fader(rig: Rig, source: Source, bus: Bus) -> Signal {
  input = after_mute(rig, source)
  if not follows_faders(rig, bus) { return input }
  fader = strip_for(rig, source).fader
  if fader == off { fail Gap.fader_down }
  input.amplified(fader)
}

fn after_send(rig: Rig, source: Source, bus: Bus) -> Signal {
  input = after_fader(rig, source, bus)
  strip = strip_for(rig, source)
  match aux_of(bus) {
    none if strip.is_in_main => input
    none => fail Gap.not_in_main
    some(aux) if strip.send(aux) != off => input.amplified(strip.send(aux))
    some(_) => fail Gap.send_down
  }
}

// The level at which a source goes into a bus, if it does.
pub fn sent_level(rig: Rig, source: Source, bus: Bus) -> Int? {
  claim never panics

  sent = after_send(rig, source, bus) catch _ { return none }
  sent.level
}

// All that's sent to a bus, added up, before the bus clips it. An empty bus has only its hiss.
pub fn mix_load(rig: Rig, bus: Bus) -> Int {
  claim never panics

  added_to(mix_hiss, Source.all.map(source => sent_level(rig, source, bus)))
}

fn added_to(start: Int, levels: [Int?]) -> Int {
  var total = start
  for level in levels {
    if level is some(added) { total = combined(total, added) }
  }

  total
}

fn after_mix(rig: Rig, source: Source, bus: Bus) -> Signal {
  after_send(rig, source, bus).clipped(mix_load(rig, bus)).with_hiss(mix_hiss)
}

fn master_volume(rig: Rig, bus: Bus) -> Int {
  master = rig.master(bus)
  if master.is_muted { fail Gap.master_muted }
  if master.fader == off { fail Gap.master_down }
  master.fader
}

fn master_load(rig: Rig, bus: Bus) -> Int {
  min(mix_load(rig, bus), ceiling) + master_volume(rig, bus)
}

fn after_master(rig: Rig, source: Source, bus: Bus) -> Signal {
  after_mix(rig, source, bus).amplified(master_volume(rig, bus)).clipped(master_load(rig, bus))
}

fn at_speaker(rig: Rig, part: Part) -> Signal {
  // A gap in the channel comes earlier than a speaker that's unplugged, so it's looked for first.
  _ = after_mute(rig, part.source)
  input = after_master(rig, part.source, bus_for(rig, part.listener))
  if not rig.is_powered(part.listener) { fail Gap.speaker_off }
  input
}

// The signal that leaves a stage on its way to a listener, if it gets that far.
pub fn probe(rig: Rig, part: Part, stage: Stage) -> Signal? {
  claim never panics

  match stage {
    :source => at_source(part.source)
    :cable => after_cable(rig, part.source)
    :gain => after_gain(rig, part.source)
    :mute => after_mute(rig, part.source)
    :fader => after_fader(rig, part.source, bus_for(rig, part.listener))
    :send => after_send(rig, part.source, bus_for(rig, part.listener))
    :mix => after_mix(rig, part.source, bus_for(rig, part.listener))
    :master => after_master(rig, part.source, bus_for(rig, part.listener))
    :speaker => at_speaker(rig, part)
  } catch _ {
    return none
  }
}

// What comes out of a listener's speaker.
pub fn arrival(rig: Rig, part: Part) -> Signal? {
  claim never panics

  probe(rig, part, :speaker)
}

pub fn first_gap(rig: Rig, part: Part) -> Gap? {
  claim (result is none) == (arrival(rig, part) is not none)

  _ = at_speaker(rig, part) catch gap { return gap }
  none
}

// How loud a source is to a listener. All that's too quiet to hear counts as the same.
pub fn loudness(rig: Rig, part: Part) -> Int {
  claim never panics
  claim inaudible <= result <= ceiling
  claim match arrival(rig, part) {
    some(heard) if heard.level > inaudible => result == heard.level
    else => result == inaudible
  }

  max(arrival(rig, part)?.level else inaudible, inaudible)
}

// What a meter shows.
pub data Reading { level: Int, is_clipping: Bool }

// A channel's meter is straight after its gain, so neither the mute nor the fader moves it.
pub fn input_meter(rig: Rig, source: Source) -> Reading? {
  claim never panics

  input = after_gain(rig, source) catch _ { return none }
  Reading { level: input.level, is_clipping: input.is_distorted() }
}

// A bus's meter is after its master, and its lamp lights if either the mix or the master clips.
pub fn output_meter(rig: Rig, bus: Bus) -> Reading? {
  load = master_load(rig, bus) catch _ { return none }
  mixed = mix_load(rig, bus)
  if mixed == mix_hiss { return none }
  Reading { level: min(load, ceiling), is_clipping: max(load, mixed) > ceiling }
}
