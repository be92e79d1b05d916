// Each mishap does what its request says, and no more, however the desk was left.
import ../rules/agreement { Agreement }
import ../rules/band { Part, Source }
import ../rules/cue { Cue }
import ../rules/desk { Bus, Volume }
import ../rules/faults { distorts, hisses }
import ../rules/path { loudness }
import ../rules/rig { Change }
import ../rules/setups { working_rig }
import ../testing/answers {
  every_cue, keys_peaking_at, opening_faults, round_after, round_of, session_after, set_strip,
}

test "Theo's wedge crackles wherever the keys' gain was accepted" {
  peak = each(-6..=6)
  round =
    round_after(:fuzz_and_hiss, [keys_peaking_at(peak), set_strip(1, working_rig().strips[1])])
  expect opening_faults(round) == [:distortion] and round.unharmed.strips[2].gain == 16 + peak
}

test "Theo touches only a master and a send, even if the keys' gain was left low" {
  var session = session_after(:fuzz_and_hiss, [keys_peaking_at(-4)])
  session.move_on()
  round = round_of(session)
  left = working_rig().after(keys_peaking_at(-4))
  expect round.unharmed == left
  expect Source.all.all(source => distorts(round.rig, Part(source, :keyboardist)))
  expect round.rig.after([:master_fader(:aux2, 0), :send(2, :aux2, -1)]) == left
}

test "the keys drown Mara even if their gain and her master were left low" {
  low_master: List<Change> = [
    :master_fader(:aux1, -8), :send(0, :aux1, 4), :send(1, :aux1, -4), :send(2, :aux1, 5),
  ]
  round = round_after(:feedback, [keys_peaking_at(-6) + low_master])
  expect loudness(round.rig, Part(:keys, :singer)) > loudness(round.rig, Part(:voice, :singer))
  expect not round.request.is_met(round.rig)
}

test "the drums drop out of the hall even if it was left on an Aux" {
  // Mara has no drums, so with her on Main, taking them out of it would trouble nobody.
  var exchange: List<Change> = [
    :mute(2, false), :plug_speaker(:singer, :main), :plug_speaker(:audience, :aux1),
  ]
  for channel, strip in working_rig().strips {
    exchange += [:fader(channel, strip.send(:aux1)), :send(channel, :aux1, strip.fader)]
  }

  round = round_after(:lost_signals, [exchange])
  expect loudness(round.rig, Part(:drums, :audience)) == -40 and not round.request.is_met(round.rig)
}

test "the guitar hisses in the hall even if the Main master was left low" {
  var low_master: List<Change> = [:master_fader(:main, -10)]
  for channel, strip in working_rig().strips { low_master.push(:fader(channel, strip.fader + 10)) }
  round = round_after(:fuzz_and_hiss, [keys_peaking_at(0) + low_master])
  expect hisses(round.rig, Part(:guitar, :audience))
}

test "the grandson's Post button leaves Dev's mix alone even if his master was left low" {
  round = round_after(:more_me, [
    [:master_fader(:aux3, -14), :send(0, :aux3, 10), :send(2, :aux3, 3), :send(3, :aux3, 6)],
    [:send(2, :aux1, -15)],
    [:fader(1, -4)],
    [:master_fader(:aux2, 5)],
  ])

  expect Source.all.map(source => loudness(round.rig, Part(source, :drummer)))
    == Source.all.map(source => loudness(round.unharmed, Part(source, :drummer)))
}

// Whether a cue's words or hint own up to this control having moved, on the usual patch.
fn accounts_for(cue: Cue, control: Change) -> Bool {
  meanings: List<(Str, Bool)> = [
    ("touched a master and a send", control is :send(2, :aux2, _)),
    ("the keys are drowning me", control is :send(2, :aux1, _)),
    ("the voice’s sends", control is :send(0, _, _)),
    ("raise the fader and the sends", control is :gain(2, _) | :fader(2, _) | :send(2, _, _)),
    ("the guitar’s fader and sends", control is :gain(1, _) | :fader(1, _) | :send(1, _, _)),
    ("its sends were moved", control is :send(_, :aux3, _)),
  ]

  meanings.any(it => it.1 and "{cue.words} {cue.hint}".contains(it.0))
}

type Peak = Int where -12 <= it <= 12

test "a mishap that turns a send up moves only the channel controls that it owns up to" (
  peak: Peak,
  master: Volume,
) {
  set_time_limit(2m)
  gains = Source.all.map(source => Change.gain(Int(source), peak - source.level))
  masters = Bus.all.map(bus => Change.master_fader(bus, master))
  left = working_rig().after(gains + masters)
  for cue in every_cue() {
    var moved = List<Change>()
    for channel, strip in cue.request(left, Agreement(left)).before.strips {
      moved += set_strip(channel, strip).filter(control => left.changed(control) != left)
    }

    if moved.any(it => it is :send(channel, aux, to) and to > left.strips[channel].send(aux)) {
      expect moved.filter(control => not accounts_for(cue, control)) == []
    }
  }
}
