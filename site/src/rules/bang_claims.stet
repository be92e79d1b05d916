// Where a change bangs, stated from what it does to the rig, and from the path that a sound takes.
import ./band { Listener, Part, Source }
import ./bangs { bangs, is_open, jolted_channels }
import ./desk { Channel }
import ./path { arrival }
import ./rig { Change, Rig }

// The keys need no 48V, so on a line that works they stand for any sound on the channel.
spec fn would_reach(rig: Rig, channel: Channel, listener: Listener) -> Bool {
  tried = Rig { ..rig, broken_line: none }.changed(:plug_source(:keys, channel))
  arrival(tried, Part(:keys, listener)) is not none
}

spec fn is_jolted(before: Rig, after: Rig, channel: Channel) -> Bool {
  has_plug_moved = any source: Source {
    (before.channel_of(source) == channel) != (after.channel_of(source) == channel)
  }

  before.strips[channel].has_phantom != after.strips[channel].has_phantom
    or (has_plug_moved and before.broken_line != channel)
}

pub proof fn bangs_in_exactly_these_speakers(rig: Rig, change: Change, listener: Listener) {
  spec after = rig.changed(change)
  spec by_its_plug = rig.is_powered(listener) and after.bus_of(listener) != rig.bus_of(listener)
  spec by_a_channel = any channel: Channel {
    is_jolted(rig, after, channel) and would_reach(rig, channel, listener)
  }

  claim bangs(rig, change).has(listener) == (by_its_plug or by_a_channel)

  prove every channel: Channel {
    jolted_channels(rig, change).has(channel) == is_jolted(rig, after, channel)
      and is_open(rig, channel, listener) == would_reach(rig, channel, listener)
  } by {
    a_channel_is_judged_rightly(rig, change, channel, listener)
  }
}

proof fn a_channel_is_judged_rightly(
  rig: Rig,
  change: Change,
  channel: Channel,
  listener: Listener,
) {
  claim jolted_channels(rig, change).has(channel) == is_jolted(rig, rig.changed(change), channel)
  claim is_open(rig, channel, listener) == would_reach(rig, channel, listener)
}

pub proof fn a_speaker_that_is_off_never_bangs(rig: Rig, change: Change, listener: Listener) {
  require not rig.is_powered(listener)
  claim not bangs(rig, change).has(listener)
}

pub proof fn a_muted_channel_never_bangs(rig: Rig, change: Change) {
  require change is not :plug_speaker(_, _)
  require every channel: Channel {
    if is_jolted(rig, rig.changed(change), channel) { rig.strips[channel].is_muted }
  }

  claim bangs(rig, change).is_empty()
}
