// Whose making each fault of a request is: a mishap's, or the volunteer's.
import ./move { Move }
import ./path { arrival }
import ./request { Fault, Request, Trouble }
import ./rig { Rig }

pub type Causes {
  // The troubles that the request began with, and that haven't been cured since.
  pub readonly inherited: List<Trouble>,
  // The faults that have ever been of the volunteer's making.
  pub readonly caused: Set<Fault> = Set(),
}

pub fn Causes.new(request: Request) -> Causes {
  Causes { inherited: request.troubles(request.before) }
}

// Sorts the troubles that a move has left on `rig`. Cutting a sound off hides its trouble and
// doesn't cure it. And a desk that's put back as it was found has only the mishaps' troubles.
pub fn Causes.attribute(edit self, troubles: [Trouble], rig: Rig, request: Request) {
  @inherited = if rig == request.before {
    troubles
  } else {
    @inherited.filter(it => troubles.has(it) or arrival(rig, it.part) is none)
  }

  for trouble in troubles {
    if not @inherited.has(trouble) { @caused.add(trouble.fault) }
  }
}

// A mishap's fault whose cure is taken back is still the mishap's, but what was caused stays so.
pub fn Causes.take_back(edit self, move: Move) { @inherited = move.inherited }

// Whether this fault has cost the third star.
pub fn Causes.is_costly(self, fault: Fault) -> Bool {
  fault is :feedback | :distortion and @caused.has(fault)
}
