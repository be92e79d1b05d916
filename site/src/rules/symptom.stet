// What a cue's words and hint say is wrong, in a form that can be looked for on the desk.
import ./band { Listener, Part, Source }
import ./desk { aux_of }
import ./faults { distorts, feeds_back, hisses }
import ./path { Gap, first_gap, loudness }
import ./request { tolerance }
import ./rig { Rig }
import ./signal { inaudible }

pub type Symptom =
  | lost(Source, Listener, Gap)
  | distorted(Source, Listener)
  | hissing(Source, Listener)
  | howling(Source, Listener)
  | louder(Source, Listener)
  | drowning(Source, over: Source, Listener)
  | post_fader(Listener)

// `unharmed` is the rig before the mishaps, and `rig` is the rig after them.
pub fn Symptom.shows(self, unharmed: Rig, rig: Rig) -> Bool {
  match self {
    :lost(source, listener, gap) => loudness(unharmed, Part(source, listener)) > inaudible
      and first_gap(rig, Part(source, listener)) == gap
    :distorted(source, listener) => distorts(rig, Part(source, listener))
    :hissing(source, listener) => hisses(rig, Part(source, listener))
    :howling(source, listener) => feeds_back(rig, Part(source, listener))
    :louder(source, listener) =>
      loudness(rig, Part(source, listener)) > loudness(unharmed, Part(source, listener)) + tolerance
    :drowning(source, over, listener) =>
      loudness(rig, Part(source, listener)) > loudness(rig, Part(over, listener))
    :post_fader(listener) =>
      rig.bus_of(listener) is some(bus) and aux_of(bus) is some(aux) and rig.is_post_fader(aux)
  }
}
