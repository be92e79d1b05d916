// What to play so that it sounds as one listener's speaker does.
import ../rules/band { Listener, all_parts }
import ../rules/faults { feeds_back, rings }
import ../rules/path { arrival }
import ../rules/rig { Rig }
import ../rules/signal { Signal, inaudible }

// A recording only touches its peak for an instant, so it has to be driven this much harder than
// the desk would for a little clipping to be heard.
const extra_drive = 9

// Hiss is played louder than it is, so that a laptop's speakers can get it across.
const hiss_emphasis = 3.0

// A real howl would be as loud as the speaker could go, which nobody wants in their headphones.
const howl_volume = 0.5
const ringing_volume = 0.05

// Nor does anyone want a real bang there.
const thump_volume = 0.8

// These are all factors to multiply samples by. `drive` comes before a clipper, and `volume` after.
pub data Volumes { drive: F64 = 1.0, volume: F64 = 0.0 }
pub data Balance { tracks: List<Volumes>, hiss: F64, howl: F64 }

pub fn balance_for(rig: Rig, listener: Listener) -> Balance {
  arrivals = listener.parts().map(part => arrival(rig, part))
  hiss = arrivals.filter_map(heard => heard?.hiss).max() else inaudible
  Balance {
    tracks: arrivals.map(volumes_for),
    hiss: hiss_emphasis * volume_of(hiss),
    howl: howl_in(rig),
  }
}

// A bang is heard only by those whose speakers it's in.
pub fn thump_for(banged: [Listener], listener: Listener) -> F64? {
  if banged.has(listener) { thump_volume } else { none }
}

fn factor(decibels: Int) -> F64 { 10.0.pow(F64(decibels) / 20.0) }

fn volume_of(level: Int) -> F64 {
  if level > inaudible { factor(level) } else { 0.0 }
}

fn volumes_for(arrived: Signal?) -> Volumes {
  heard = arrived else return Volumes {}
  drive = if heard.is_distorted() { heard.distortion + extra_drive } else { 0 }
  Volumes { drive: factor(drive), volume: volume_of(heard.level) }
}

// Feedback in any speaker is heard all over the hall.
fn howl_in(rig: Rig) -> F64 {
  var volume = 0.0
  for part in all_parts() {
    if feeds_back(rig, part) { return howl_volume }
    if rings(rig, part) { volume = ringing_volume }
  }

  volume
}
