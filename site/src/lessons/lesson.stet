// The lessons, in the order that they're best taken.
import random
import ../rules/cue { Cue }
import ../rules/rig { Rig }
import ../rules/session { Session }
import ../rules/setups { disco_rig, working_rig }
import ./gig
import ./mending
import ./mixing

const drill_size = 5

pub table Lesson | title: Str      | has_stars: Bool {
  first_sound    | "First sound"   | true
  more_me        | "More me"       | true
  lost_signals   | "Lost signals"  | true
  fuzz_and_hiss  | "Fuzz and hiss" | true
  feedback       | "Feedback"      | true
  gig_night      | "Gig night"     | true
  gremlins       | "Gremlins"      | true
  free_play      | "Free play"     | false
}

// The seed picks the gremlins' faults. Every other lesson is the same each time.
pub fn Lesson.start(self, seed: u32) -> Session {
  match self {
    :first_sound => Session(mixing.first_sound(), Rig {})
    :more_me => Session(mixing.more_me(), working_rig())
    :lost_signals => Session(mending.lost_signals(), working_rig())
    :fuzz_and_hiss => Session(mending.fuzz_and_hiss(), working_rig())
    :feedback => Session(mending.feedback(), working_rig())
    :gig_night => Session(gig.gig_night(), disco_rig())
    :gremlins => Session(drill(seed), working_rig())
    :free_play => Session(mixing.free_play(), working_rig())
  }
}

pub fn Lesson.next(self) -> Lesson? { Lesson.all.get(Int(self) + 1) }

fn drill(seed: u32) -> List<Cue> {
  var cues = mending.gremlins(), generator = random.new(seed)
  generator.shuffle(edit cues)
  cues.truncate(drill_size)
  cues
}
