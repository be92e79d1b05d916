// The controls of the mixing desk. Every level is a whole number of decibels.

pub const channel_count = 5
pub const max_gain = 60
pub const max_volume = 10

// The bottom of a fader's or a send's travel is a switch: it passes nothing at all.
pub const off = -40

pub type Channel = Int where 0 <= it < channel_count
pub type Gain = Int where 0 <= it <= max_gain
pub type Volume = Int where off <= it <= max_volume

// A bus adds channels up into one mix, and has one output socket.
pub table Bus | label: Str {
  main        | "Main"
  aux1        | "Aux 1"
  aux2        | "Aux 2"
  aux3        | "Aux 3"
}

// The buses that each channel has a send knob for.
pub table Aux | bus: Bus {
  aux1        | :aux1
  aux2        | :aux2
  aux3        | :aux3
}

pub table aux_of(bus: Bus) -> Aux? {
  :main => none
  :aux1 => :aux1
  :aux2 => :aux2
  :aux3 => :aux3
}

// One channel's controls, in the order that the signal meets them.
pub data Strip {
  has_phantom: Bool = false,
  gain: Gain = 0,
  is_muted: Bool = false,
  fader: Volume = off,
  sends: [Volume; 3] = [off; 3],
  is_in_main: Bool = false,
}

pub fn Strip.send(self, aux: Aux) -> Volume { @sends[Int(aux)] }

pub data Master { fader: Volume = 0, is_muted: Bool = false }
