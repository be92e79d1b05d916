// The whole sound system at one moment, and the changes that a volunteer can make to it.
import ./band { Listener, Source }
import ./desk { Aux, Bus, Channel, Gain, Master, Strip, Volume, channel_count }
import ./patch { Patch }

pub data Rig {
  inputs: Patch<Channel> = Patch(),
  // The line from this socket on the stage to its channel on the desk is broken.
  broken_line: Channel? = none,
  strips: [Strip; channel_count] = [Strip {}; channel_count],
  // For each aux, whether its sends are taken after the channels' faders.
  post_fader: [Bool; 3] = [false; 3],
  masters: [Master; 4] = [Master {}; 4],
  outputs: Patch<Bus> = Patch(),
  powered: [Bool; 4] = [false; 4],
}

pub fn Rig.channel_of(self, source: Source) -> Channel? { @inputs.socket_of(Int(source)) }
pub fn Rig.bus_of(self, listener: Listener) -> Bus? { @outputs.socket_of(Int(listener)) }
pub fn Rig.master(self, bus: Bus) -> Master { @masters[Int(bus)] }
pub fn Rig.is_post_fader(self, aux: Aux) -> Bool { @post_fader[Int(aux)] }
pub fn Rig.is_powered(self, listener: Listener) -> Bool { @powered[Int(listener)] }

pub fn Rig.source_in(self, channel: Channel) -> Source? {
  Source.all.first_where(source => @channel_of(source) == channel)
}

pub fn Rig.listener_on(self, bus: Bus) -> Listener? {
  Listener.all.first_where(listener => @bus_of(listener) == bus)
}

pub type Change =
  | plug_source(Source, Channel?)
  | phantom(Channel, Bool)
  | gain(Channel, Gain)
  | mute(Channel, Bool)
  | fader(Channel, Volume)
  | send(Channel, Aux, Volume)
  | main_switch(Channel, Bool)
  | post_fader(Aux, Bool)
  | master_fader(Bus, Volume)
  | master_mute(Bus, Bool)
  | plug_speaker(Listener, Bus?)
  | power(Listener, Bool)

pub fn Rig.apply(edit self, change: Change) {
  match change {
    :plug_source(source, channel) => @inputs.plug(Int(source), channel)
    :phantom(channel, is_on) => @strips[channel].has_phantom = is_on
    :gain(channel, gain) => @strips[channel].gain = gain
    :mute(channel, is_on) => @strips[channel].is_muted = is_on
    :fader(channel, volume) => @strips[channel].fader = volume
    :send(channel, aux, volume) => @strips[channel].sends[Int(aux)] = volume
    :main_switch(channel, is_on) => @strips[channel].is_in_main = is_on
    :post_fader(aux, is_on) => @post_fader[Int(aux)] = is_on
    :master_fader(bus, volume) => @masters[Int(bus)].fader = volume
    :master_mute(bus, is_on) => @masters[Int(bus)].is_muted = is_on
    :plug_speaker(listener, bus) => @outputs.plug(Int(listener), bus)
    :power(listener, is_on) => @powered[Int(listener)] = is_on
  }
}

pub fn Rig.changed(self, change: Change) -> Rig {
  var rig = self
  rig.apply(change)
  rig
}

pub fn Rig.after(self, changes: [Change]) -> Rig {
  claim identical(result, partway(self, changes, changes.size))

  var rig = self
  for change in changes { rig.apply(change) }
  rig
}

// The rig after the first `count` of these changes.
pub spec fn partway(rig: Rig, changes: [Change], count: Int) -> Rig {
  if 0 < count <= changes.size {
    partway(rig, changes, count - 1).changed(changes[count - 1])
  } else {
    rig
  }
}
