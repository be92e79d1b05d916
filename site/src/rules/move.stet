// What the volunteer does to the rig, and what the debrief lists of it.
import ./band { Listener }
import ./request { Trouble }
import ./rig { Change, Rig }

pub type Act = change(Change) | reset

// `brought_in` has the troubles that were there after the move, and not before it. `banged` has
// everyone whose speaker it banged in. `inherited` has the troubles that were still the mishaps'
// before it, which they are again if it's taken back.
pub data Move {
  act: Act,
  before: Rig,
  after: Rig,
  brought_in: List<Trouble>,
  banged: List<Listener>,
  inherited: List<Trouble>,
}

// A move that was taken back too late to save the third star. `heard` has the feedback or the
// distortion that it brought in, where the volunteer has caused that fault.
pub data Slip { move: Move, heard: List<Trouble> }

pub fn Act.is_a_knob_or_fader(self) -> Bool {
  self is :change(:gain(_, _) | :fader(_, _) | :send(_, _, _) | :master_fader(_, _))
}

pub fn is_same_knob_or_fader(earlier: Act, later: Act) -> Bool {
  (:change(first), :change(second)) = (earlier, later) else return false
  match (first, second) {
    (:gain(a, _), :gain(b, _)) | (:fader(a, _), :fader(b, _)) => a == b
    (:send(a, a_aux, _), :send(b, b_aux, _)) => a == b and a_aux == b_aux
    (:master_fader(a, _), :master_fader(b, _)) => a == b
    else => false
  }
}
