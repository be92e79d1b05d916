// The harm that a met request never does, whatever it asked for, and what's never blamed.
import ./band { Part }
import ./desk { Aux }
import ./faults { distorts, feeds_back, gain_before_feedback, hisses }
import ./path { Stage, arrival, input_meter, loudness }
import ./request { Request, Trouble }
import ./rig { Rig }

pub proof fn other_listeners_stay_within_tolerance(request: Request, rig: Rig, part: Part) {
  require request.is_met(rig)
  require every goal in request.goals { goal.listener() != part.listener }
  claim -2 <= loudness(rig, part) - loudness(request.before, part) <= 2
  claim -2 <= loudness(rig, part) - request.agreed.level(part) <= 2

  prove not request.has_trouble(rig, Trouble { fault: :change, part })
}

pub proof fn nobody_is_left_with_a_clipped_input(request: Request, rig: Rig, part: Part) {
  require request.is_met(rig) and input_meter(rig, part.source)?.is_clipping == true
  claim arrival(rig, part) is none

  prove not request.has_trouble(rig, Trouble { fault: :distortion, part })
}

pub proof fn nobody_is_left_with_a_fault(request: Request, rig: Rig, part: Part) {
  require request.is_met(rig)
  claim not feeds_back(rig, part)
  claim not distorts(rig, part)
  claim not hisses(rig, part)

  prove not request.has_trouble(rig, Trouble { fault: :feedback, part })

  prove not request.has_trouble(rig, Trouble { fault: :distortion, part })

  prove not request.has_trouble(rig, Trouble { fault: :hiss, part })
}

pub proof fn no_speaker_is_left_near_a_howl(request: Request, rig: Rig, part: Part) {
  require request.is_met(rig)
  claim if gain_before_feedback(rig, part) is some(spare) { spare > 3 }

  prove not request.has_trouble(rig, Trouble { fault: :feedback, part })

  prove not request.has_trouble(rig, Trouble { fault: :ringing, part })
}

// The page draws this range beside each level, so it mustn't rule out a level that's accepted.
pub proof fn a_met_request_is_within_every_wanted_range(request: Request, rig: Rig, part: Part) {
  require request.is_met(rig)
  claim if request.wanted_range(rig, part) is some((low, high)) {
    low <= loudness(rig, part) <= high
  }

  prove not request.has_trouble(rig, Trouble { fault: :change, part })
}

// A gain that's where the request wants it, or a fader that isn't in this part's path.
pub spec fn is_beyond_blame(stage: Stage, request: Request, rig: Rig, part: Part) -> Bool {
  bus = rig.bus_of(part.listener)
  match stage {
    :gain => request.goals.has(:good_input(part.source))
      and input_meter(rig, part.source) is some(meter)
      and -6 <= meter.level <= 6
    :fader => bus != :main and not any aux: Aux { bus == aux.bus and rig.is_post_fader(aux) }
    else => false
  }
}
