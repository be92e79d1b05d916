// A change sets its own control, and leaves the others alone.
import ./rig { Change, Rig }

// A change names a control and a position, so it can also be read as a question about the rig.
spec fn is_set(rig: Rig, setting: Change) -> Bool {
  match setting {
    :plug_source(source, channel) => rig.channel_of(source) == channel
    :phantom(channel, is_on) => rig.strips[channel].has_phantom == is_on
    :gain(channel, gain) => rig.strips[channel].gain == gain
    :mute(channel, is_on) => rig.strips[channel].is_muted == is_on
    :fader(channel, volume) => rig.strips[channel].fader == volume
    :send(channel, aux, volume) => rig.strips[channel].send(aux) == volume
    :main_switch(channel, is_on) => rig.strips[channel].is_in_main == is_on
    :post_fader(aux, is_on) => rig.is_post_fader(aux) == is_on
    :master_fader(bus, volume) => rig.master(bus).fader == volume
    :master_mute(bus, is_on) => rig.master(bus).is_muted == is_on
    :plug_speaker(listener, bus) => rig.bus_of(listener) == bus
    :power(listener, is_on) => rig.is_powered(listener) == is_on
  }
}

spec fn share_a_control(one: Change, other: Change) -> Bool {
  match (one, other) {
    (:plug_source(a, _), :plug_source(b, _)) => a == b
    (:phantom(a, _), :phantom(b, _)) => a == b
    (:gain(a, _), :gain(b, _)) => a == b
    (:mute(a, _), :mute(b, _)) => a == b
    (:fader(a, _), :fader(b, _)) => a == b
    (:send(a, a_aux, _), :send(b, b_aux, _)) => a == b and a_aux == b_aux
    (:main_switch(a, _), :main_switch(b, _)) => a == b
    (:post_fader(a, _), :post_fader(b, _)) => a == b
    (:master_fader(a, _), :master_fader(b, _)) => a == b
    (:master_mute(a, _), :master_mute(b, _)) => a == b
    (:plug_speaker(a, _), :plug_speaker(b, _)) => a == b
    (:power(a, _), :power(b, _)) => a == b
    else => false
  }
}

spec fn share_a_socket(one: Change, other: Change) -> Bool {
  match (one, other) {
    (:plug_source(_, some(a)), :plug_source(_, some(b))) => a == b
    (:plug_speaker(_, some(a)), :plug_speaker(_, some(b))) => a == b
    else => false
  }
}

pub proof fn a_change_sets_its_own_control(rig: Rig, change: Change) {
  claim is_set(rig.changed(change), change)
}

pub proof fn a_change_leaves_the_other_controls_alone(rig: Rig, change: Change, other: Change) {
  require is_set(rig, other) and not share_a_control(change, other)

  spec after = rig.changed(change)

  // The one exception is a plug whose socket is taken, which is left unplugged.
  claim match other {
    :plug_source(source, _) if share_a_socket(change, other) => after.channel_of(source) is none
    :plug_speaker(listener, _) if share_a_socket(change, other) => after.bus_of(listener) is none
    else => is_set(after, other)
  }
}

pub proof fn no_change_mends_or_breaks_a_line(rig: Rig, change: Change) {
  claim rig.changed(change).broken_line == rig.broken_line
}
