// The things that go wrong while the volunteer's back is turned. A mishap names a source or a
// listener and not a channel or a bus, so that it strikes however the desk has been patched.
import ./band { Listener, Part, Source }
import ./desk { Aux, Volume, aux_of, max_gain, max_volume, off }
import ./path { arrival, input_meter }
import ./rig { Change, Rig }

pub type Mishap =
  | cable_pulled(Source)
  | line_broken(Source)
  | phantom_off(Source)
  | muted(Source)
  | fader_moved(Source, Volume)
  | out_of_main(Source)
  | send_moved(Part, Volume)
  | master_moved(Listener, Volume)
  | master_muted(Listener)
  | speaker_pulled(Listener)
  | speaker_off(Listener)
  | speakers_swapped(Listener, Listener)
  // The send goes up until the listener gets this level, or as far as it can.
  | turned_up(Part, level: i8)
  // The listener's master does the same.
  | master_turned_up(Part, level: i8)
  // The gain is set so that the input peaks at this level, and the later controls hide it.
  | gain_hidden(Source, peak: i8)
  // The listener's mix is switched to follow the faders, and the sends hide it.
  | made_post_fader(Listener)

// A mishap does nothing if what it names isn't plugged in.
pub fn Mishap.strike(self, rig: Rig) -> Rig {
  claim never panics

  if self is :line_broken(source) { return Rig { ..rig, broken_line: rig.channel_of(source) } }
  rig.after(@changes(rig) else [])
}

fn Mishap.changes(self, rig: Rig) -> List<Change>? {
  match self {
    :cable_pulled(source) => [:plug_source(source, none)]
    :line_broken(_) => []
    :phantom_off(source) => [:phantom(try rig.channel_of(source), false)]
    :muted(source) => [:mute(try rig.channel_of(source), true)]
    :fader_moved(source, volume) => [:fader(try rig.channel_of(source), volume)]
    :out_of_main(source) => [:main_switch(try rig.channel_of(source), false)]
    :send_moved(part, volume) => [
      :send(try rig.channel_of(part.source), try aux_for(rig, part.listener), volume),
    ]
    :master_moved(listener, volume) => [:master_fader(try rig.bus_of(listener), volume)]
    :master_muted(listener) => [:master_mute(try rig.bus_of(listener), true)]
    :speaker_pulled(listener) => [:plug_speaker(listener, none)]
    :speaker_off(listener) => [:power(listener, false)]
    :speakers_swapped(one, other) => [
      :plug_speaker(one, rig.bus_of(other)),
      :plug_speaker(other, rig.bus_of(one)),
    ]
    :turned_up(part, level) => {
      (channel, aux) = (try rig.channel_of(part.source), try aux_for(rig, part.listener))
      step = try shortfall(rig, part, level)
      [:send(channel, aux, nudged(rig.strips[channel].send(aux), step))]
    }
    :master_turned_up(part, level) => {
      bus = try rig.bus_of(part.listener)
      step = try shortfall(rig, part, level)
      [:master_fader(bus, nudged(rig.master(bus).fader, step))]
    }
    :gain_hidden(source, peak) => hide_gain(rig, source, peak)
    :made_post_fader(listener) => hide_post_fader(rig, try aux_for(rig, listener))
  }
}

fn aux_for(rig: Rig, listener: Listener) -> Aux? { aux_of(try rig.bus_of(listener)) }

// How far a sound has to go up to drive a listener's speaker at this level.
fn shortfall(rig: Rig, part: Part, level: Int) -> Int? {
  heard = try arrival(rig, part)
  max(0, level - (heard.level + heard.distortion))
}

fn hide_gain(rig: Rig, source: Source, peak: Int) -> List<Change>? {
  channel = try rig.channel_of(source)
  strip = rig.strips[channel]
  new_gain = Change.gain(channel, (peak - source.level).clamp(0, max_gain))
  was = try input_meter(rig, source)
  now = try input_meter(rig.changed(new_gain), source)
  step = was.level - now.level

  var changes: List<Change> = [new_gain, :fader(channel, nudged(strip.fader, step))]
  for aux in Aux.all {
    if rig.is_post_fader(aux) { continue }
    changes.push(:send(channel, aux, nudged(strip.send(aux), step)))
  }

  changes
}

fn hide_post_fader(rig: Rig, aux: Aux) -> List<Change> {
  if rig.is_post_fader(aux) { return [] }

  var changes: List<Change> = [:post_fader(aux, true)]
  for channel, strip in rig.strips {
    changes.push(:send(channel, aux, nudged(strip.send(aux), -strip.fader)))
  }

  changes
}

// Moves a control as far as its travel allows, without switching it on or off.
fn nudged(volume: Volume, step: Int) -> Volume {
  claim (result == off) == (volume == off)

  if volume == off { off } else { (volume + step).clamp(off + 1, max_volume) }
}
