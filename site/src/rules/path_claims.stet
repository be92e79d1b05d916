// What always holds of a signal's path, however the desk is patched and set. These are stated from
// the cables and the controls alone, and share no helper with path.stet.
import ./band { Listener, Part, Source }
import ./desk { Aux, Bus, Channel, Volume, off }
import ./path { Stage, arrival, input_meter, mix_load, output_meter, probe, sent_level }
import ./rig { Change, Rig }

spec fn feeds_channel(rig: Rig, source: Source, channel: Channel) -> Bool {
  rig.channel_of(source) == channel
    and rig.broken_line != channel
    and (rig.strips[channel].has_phantom or not source.needs_phantom)
}

spec fn feeds_bus(rig: Rig, channel: Channel, bus: Bus) -> Bool {
  strip = rig.strips[channel]
  by_main_switch = bus == :main and strip.is_in_main and strip.fader > off
  by_send = any aux: Aux {
    aux.bus == bus and strip.send(aux) > off and (strip.fader > off or not rig.is_post_fader(aux))
  }

  not strip.is_muted and (by_main_switch or by_send)
}

spec fn feeds_speaker(rig: Rig, bus: Bus, listener: Listener) -> Bool {
  not rig.master(bus).is_muted
    and rig.master(bus).fader > off
    and rig.bus_of(listener) == bus
    and rig.is_powered(listener)
}

pub proof fn reaches_exactly_what_is_connected(rig: Rig, part: Part) {
  claim (arrival(rig, part) is not none) == (any channel: Channel {
    any bus: Bus {
      feeds_channel(rig, part.source, channel)
        and feeds_bus(rig, channel, bus)
        and feeds_speaker(rig, bus, part.listener)
    }
  })
}

// What the controls between a channel's socket and a bus's output add up to.
spec fn total_gain(rig: Rig, channel: Channel, bus: Bus) -> Int {
  strip = rig.strips[channel]
  way_in = match bus {
    :main => strip.fader
    :aux1 => way_into_aux(rig, channel, :aux1)
    :aux2 => way_into_aux(rig, channel, :aux2)
    :aux3 => way_into_aux(rig, channel, :aux3)
  }

  strip.gain + way_in + rig.master(bus).fader
}

spec fn way_into_aux(rig: Rig, channel: Channel, aux: Aux) -> Int {
  strip = rig.strips[channel]
  if rig.is_post_fader(aux) { strip.fader + strip.send(aux) } else { strip.send(aux) }
}

// The tolerance is measured in these levels, so a control mustn't be left out of one.
pub proof fn a_level_is_the_sum_of_its_controls(rig: Rig, part: Part, channel: Channel, bus: Bus) {
  require rig.channel_of(part.source) == channel and rig.bus_of(part.listener) == bus
  claim if arrival(rig, part) is some(heard) {
    heard.distortion >= 0
      and heard.level == part.source.level + total_gain(rig, channel, bus) - heard.distortion
  }
}

pub proof fn a_sound_is_distorted_just_when_a_lamp_is_lit(rig: Rig, part: Part, bus: Bus) {
  require rig.bus_of(part.listener) == bus
  claim if arrival(rig, part) is some(heard) {
    heard.is_distorted()
      == (input_meter(rig, part.source)?.is_clipping == true
        or output_meter(rig, bus)?.is_clipping == true)
  }
}

// The claims about clipped inputs start from this meter, so it mustn't miss one.
pub proof fn an_input_meter_tells_the_truth(rig: Rig, source: Source, channel: Channel) {
  require rig.channel_of(source) == channel

  spec peak = source.level + rig.strips[channel].gain
  claim (input_meter(rig, source) is not none) == feeds_channel(rig, source, channel)
  claim if input_meter(rig, source) is some(meter) {
    meter.level == min(peak, 12) and meter.is_clipping == (peak > 12)
  }
}

// An input clips above +12 dB, and every later stage carries at least what was clipped there.
pub proof fn input_distortion_is_carried_on(rig: Rig, part: Part, channel: Channel, stage: Stage) {
  require rig.channel_of(part.source) == channel and Int(stage) >= Int(Stage.gain)
  claim if probe(rig, part, stage) is some(signal) {
    signal.distortion >= part.source.level + rig.strips[channel].gain - 12
  }
}

spec fn comes_after_the_gain(change: Change) -> Bool {
  change is not (:plug_source(_, _) | :phantom(_, _) | :gain(_, _))
}

pub proof fn no_later_control_cures_an_input(before: Rig, change: Change, part: Part) {
  require input_meter(before, part.source)?.is_clipping == true and comes_after_the_gain(change)
  claim input_meter(before.changed(change), part.source)?.is_clipping == true
  claim if arrival(before.changed(change), part) is some(heard) { heard.is_distorted() }
}

proof fn same_sends_give_the_same_load(before: Rig, after: Rig, bus: Bus) {
  require every source: Source {
    sent_level(after, source, bus) == sent_level(before, source, bus)
  }

  claim mix_load(after, bus) == mix_load(before, bus)
}

pub proof fn a_send_changes_only_its_own_speaker(
  before: Rig,
  channel: Channel,
  aux: Aux,
  volume: Volume,
  part: Part,
) {
  require before.bus_of(part.listener) != aux.bus

  spec after = before.changed(:send(channel, aux, volume))
  claim arrival(after, part) == arrival(before, part)

  if before.bus_of(part.listener) is some(bus) { same_sends_give_the_same_load(before, after, bus) }
}

pub proof fn a_fader_leaves_a_pre_fader_mix_alone(
  before: Rig,
  channel: Channel,
  aux: Aux,
  volume: Volume,
  part: Part,
) {
  require before.bus_of(part.listener) == aux.bus and not before.is_post_fader(aux)

  spec after = before.changed(:fader(channel, volume))
  claim arrival(after, part) == arrival(before, part)

  same_sends_give_the_same_load(before, after, aux.bus)
}
