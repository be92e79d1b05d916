// What a cue's words and hint say is wrong, in a form that can be looked for on the desk.
import ./band { Listener, Source }
import ./desk { aux_of }
import ./faults { distorts, feeds_back, hisses }
import ./path { Gap, first_gap, loudness }
import ./request { tolerance }
import ./rig { Rig }
import ./signal { inaudible }

pub type Symptom =
  | lost(Source, Listener, Gap)
  | distorted(Source, Listener)
  | hissing(Source, Listener)
  | howling(Source, Listener)
  | louder(Source, Listener)
  | drowning(Source, over: Source, Listener)
  | post_fader(Listener)

// `unharmed` is the rig before the mishaps, and `rig` is the rig after them.
pub fn Symptom.shows(self, unharmed: Rig, rig: Rig) -> Bool {
  match self {
    :lost(source, listener, gap) =>
      loudness(unharmed, source, listener) > inaudible and first_gap(rig, source, listener) == gap
    :distorted(source, listener) => distorts(rig, source, listener)
    :hissing(source, listener) => hisses(rig, source, listener)
    :howling(source, listener) => feeds_back(rig, source, listener)
    :louder(source, listener) =>
      loudness(rig, source, listener) > loudness(unharmed, source, listener) + tolerance
    :drowning(source, over, listener) =>
      loudness(rig, source, listener) > loudness(rig, over, listener)
    :post_fader(listener) =>
      rig.bus_of(listener) is some(bus) and aux_of(bus) is some(aux) and rig.is_post_fader(aux)
  }
}
