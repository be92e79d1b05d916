// The states that the hall is found in.
import ./band { Listener }
import ./desk { Bus, Strip, channel_count, off }
import ./rig { Rig }

pub fn usual_bus(listener: Listener) -> Bus { Bus.all[Int(listener)] }

// The band is plugged in, each input peaks at 0 dB, and everyone has a mix. Channel 5 is spare.
pub fn working_rig() -> Rig {
  strips = [
    Strip { gain: 40, fader: -4, sends: [-6, -10, -12], is_in_main: true },
    Strip { has_phantom: true, gain: 34, fader: -9, sends: [-12, -14, off], is_in_main: true },
    Strip { gain: 16, fader: -8, sends: [-9, -5, -11], is_in_main: true },
    Strip { gain: 26, fader: -10, sends: [off, -13, -8], is_in_main: true },
    Strip {},
  ]

  Rig { strips, powered: [true; 4] }.after([
    :plug_source(:voice, 0),
    :plug_source(:guitar, 1),
    :plug_source(:keys, 2),
    :plug_source(:drums, 3),
    :plug_speaker(:audience, :main),
    :plug_speaker(:singer, :aux1),
    :plug_speaker(:keyboardist, :aux2),
    :plug_speaker(:drummer, :aux3),
  ])
}

// Only the voice is plugged in, and the audience and Mara can hear it.
pub fn voice_only_rig() -> Rig {
  Rig {}.after([
    :plug_source(:voice, 0),
    :gain(0, 40),
    :main_switch(0, true),
    :fader(0, -4),
    :send(0, :aux1, -6),
    :plug_speaker(:audience, :main),
    :power(:audience, true),
    :plug_speaker(:singer, :aux1),
    :power(:singer, true),
  ])
}

// Last night's disco left every channel open to the hall speakers.
pub fn disco_rig() -> Rig {
  strips = [Strip { gain: 30, fader: -10, is_in_main: true }; channel_count]
  Rig { strips }.after([:plug_speaker(:audience, :main), :power(:audience, true)])
}

// The band has been set up after the disco, whose settings are still on the spare channel.
pub fn mid_show_rig() -> Rig {
  var rig = working_rig()
  rig.strips[channel_count - 1] = disco_rig().strips[channel_count - 1]
  rig
}
