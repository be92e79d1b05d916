// Which turns of a knob or a fader make up one move, and what a move is marked with.
import ./history { outcome }
import ./move { Act, Move, is_same_knob_or_fader }
import ./request { Request, Trouble, possible_troubles }
import ./rig { Rig }

// Whether an act that leaves the rig as `after` is part of this move. A sweep into trouble and out
// again is two moves, as is one out of trouble and in again, so that the debrief shows the trouble.
pub fn carries_on(move: Move, act: Act, after: Rig, request: Request) -> Bool {
  is_same_knob_or_fader(move.act, act)
    and not cures_what_it_brought(move, after, request)
    and not brings_back_what_it_cured(move, after, request)
}

fn cures_what_it_brought(move: Move, after: Rig, request: Request) -> Bool {
  move.brought_in.any(trouble => not suffers(after, trouble, request))
}

fn brings_back_what_it_cured(move: Move, after: Rig, request: Request) -> Bool {
  possible_troubles().any(trouble => {
    suffers(after, trouble, request)
      and suffers(move.before, trouble, request)
      and not suffers(move.after, trouble, request)
  })
}

// Those of these troubles that weren't there on `before`.
pub fn new_since(before: Rig, troubles: [Trouble], request: Request) -> List<Trouble> {
  troubles.filter(trouble => not suffers(before, trouble, request))
}

// A howl builds up and dies away through ringing, so it counts as ringing too. Otherwise the sweep
// that cures a howl would be marked with a ring.
fn suffers(rig: Rig, trouble: Trouble, request: Request) -> Bool {
  request.has_trouble(rig, trouble)
    or (trouble.fault == :ringing
      and request.has_trouble(rig, Trouble { ..trouble, fault: :feedback }))
}

pub proof fn only_the_end_of_a_sweep_counts(rig: Rig, earlier: Act, later: Act, start: Rig) {
  require is_same_knob_or_fader(earlier, later)
  claim outcome(later, outcome(earlier, rig, start), start) == outcome(later, rig, start)
}
