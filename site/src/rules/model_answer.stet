// A plain way to answer any request, which shows that it can be met. It only proposes moves, and
// Request.is_met judges them as it would a volunteer's.
import ./band { Listener, Part, Source }
import ./desk { Channel, Volume, aux_of, channel_count, max_volume, off }
import ./goals { greatest_lag, least_lag }
import ./packing { Job }
import ./path { loudness }
import ./request { Request }
import ./rig { Change }
import ./setups { usual_bus }

const spare_channel = channel_count - 1

// Where one sound has to be on top of another, they're put at these levels.
const top_level = -6
const backing_level = -15

// It begins by switching every speaker off, and once it switches one on, it does nothing else.
pub spec fn is_in_a_safe_order(moves: [Change]) -> Bool {
  (every listener: Listener { moves.get(Int(listener)) == Change.power(listener, false) })
    and every later in 0..moves.size {
      every earlier in 0..later {
        moves[earlier] is not :power(_, true) or moves[later] is :power(_, true)
      }
    }
}

// All the work is done with the speakers off, so that nobody hears a bang or a fault on the way.
pub fn model_answer(request: Request) -> List<Change> {
  claim is_in_a_safe_order(result)

  work = if request.goals.any(goal => goal is :packed(_)) {
    Job.cables_out.changes() + Job.phantom_off.changes()
  } else {
    set_up(request) + Listener.all.map(listener => Change.power(listener, true))
  }

  Job.speakers_off.changes() + work
}

// Each input peaks at 0 dB and each master is at 0, so a fader or a send is set to the very level
// that's wanted.
fn set_up(request: Request) -> List<Change> {
  claim every change in result { change is not :power(_, _) }

  var changes = List<Change>()
  for listener in Listener.all {
    bus = usual_bus(listener)
    changes += [:plug_speaker(listener, bus), :master_fader(bus, 0), :master_mute(bus, false)]
    if aux_of(bus) is some(aux) { changes.push(:post_fader(aux, false)) }
  }

  for source in Source.all {
    channel: Channel = if request.before.broken_line == Int(source) {
      spare_channel
    } else {
      Int(source)
    }

    changes += [:plug_source(source, channel), :phantom(channel, source.needs_phantom)]
    changes += [:gain(channel, -source.level), :mute(channel, false), :main_switch(channel, true)]
    for listener in Listener.all {
      volume: Volume = aim(request, Part(source, listener)).clamp(off, max_volume)
      changes.push(match aux_of(usual_bus(listener)) {
        some(aux) => :send(channel, aux, volume)
        none => :fader(channel, volume)
      })
    }
  }

  changes
}

fn aim(request: Request, part: Part) -> Int {
  match request.goals.first_where(goal => goal.frees(part)) {
    some(:level(_, low, high) | :repair(_, low, high)) => (low + high) / 2
    some(:on_top(top, _)) => if part == top { top_level } else { backing_level }
    some(:just_under(_, top)) =>
      loudness(request.before, Part(top, part.listener)) - (least_lag + greatest_lag) / 2
    else => loudness(request.before, part)
  }
}
