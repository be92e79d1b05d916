// What a cue's words and hint say is wrong, in a form that can be looked for on the desk.
import ./band { Listener, Part, Source }
import ./desk { aux_of }
import ./faults { distorts, feeds_back, hisses }
import ./path { Gap, first_gap, loudness }
import ./request { tolerance }
import ./rig { Rig }
import ./signal { inaudible }

pub type Symptom =
  | lost(Part, Gap)
  | distorted(Part)
  | hissing(Part)
  | howling(Part)
  | louder(Part)
  | drowning(Part, over: Source)
  | post_fader(Listener)

// `unharmed` is the rig before the mishaps, and `rig` is the rig after them.
pub fn Symptom.shows(self, unharmed: Rig, rig: Rig) -> Bool {
  match self {
    :lost(part, gap) => loudness(unharmed, part) > inaudible and first_gap(rig, part) == gap
    :distorted(part) => distorts(rig, part)
    :hissing(part) => hisses(rig, part)
    :howling(part) => feeds_back(rig, part)
    :louder(part) => loudness(rig, part) > loudness(unharmed, part) + tolerance
    :drowning(part, over) => loudness(rig, part) > loudness(rig, Part(over, part.listener))
    :post_fader(listener) =>
      rig.bus_of(listener) is some(bus) and aux_of(bus) is some(aux) and rig.is_post_fader(aux)
  }
}
