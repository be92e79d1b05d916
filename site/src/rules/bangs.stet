// The speakers that a change bangs in. Each function takes the rig as it was before the change.
import ./band { Listener }
import ./desk { Channel, aux_of, off }
import ./path { follows_faders }
import ./rig { Change, Rig }

pub fn bangs(rig: Rig, change: Change) -> List<Listener> {
  claim never panics
  claim every listener: Listener { result.has(listener) == bangs_in(rig, change, listener) }

  Listener.all.filter(listener => bangs_in(rig, change, listener))
}

pub fn bangs_in(rig: Rig, change: Change, listener: Listener) -> Bool {
  if change is :plug_speaker(moved, bus) {
    is_pushed_out = bus is not none and rig.bus_of(listener) == bus
    is_disturbed = rig.bus_of(moved) != bus and (listener == moved or is_pushed_out)
    return is_disturbed and rig.is_powered(listener)
  }

  jolted_channels(rig, change).any(channel => is_open(rig, channel, listener))
}

// The channels that carry a change's bang to a speaker.
pub fn banging_channels(rig: Rig, change: Change) -> List<Channel> {
  jolted_channels(rig, change).filter(channel => Listener.all.any(it => is_open(rig, channel, it)))
}

pub fn jolted_channels(rig: Rig, change: Change) -> List<Channel> {
  var jolted = List<Channel>()
  match change {
    :phantom(channel, is_on) if rig.strips[channel].has_phantom != is_on => jolted.push(channel)
    :plug_source(source, socket) if rig.channel_of(source) != socket => {
      if rig.channel_of(source) is some(from) and rig.broken_line != from { jolted.push(from) }
      if socket is some(to) and rig.broken_line != to { jolted.push(to) }
    }
    else => {}
  }

  jolted
}

// Whether a sound on this channel would reach this speaker, however quietly.
pub fn is_open(rig: Rig, channel: Channel, listener: Listener) -> Bool {
  bus = rig.bus_of(listener) else return false
  (strip, master) = (rig.strips[channel], rig.master(bus))
  is_sent = if aux_of(bus) is some(aux) { strip.send(aux) != off } else { strip.is_in_main }
  is_faded_out = strip.fader == off and follows_faders(rig, bus)
  is_cut = strip.is_muted or is_faded_out or master.is_muted or master.fader == off
  is_sent and not is_cut and rig.is_powered(listener)
}
