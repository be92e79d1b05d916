import random
import ../rules/desk { Aux }
import ../rules/rig { Change }
import ../rules/round { Round }
import ../rules/session { Session }
import ./lesson { Lesson }

// The hints' answers. The inputs peak at `peaks`, and `slip` gives how far out each level is.
fn hinted_answer(round: Round, number: Int, peaks: [Int], slip: fn() -> Int) -> List<Change> {
  match number {
    1 => [Change.master_mute(:main, true)]
      + Source.all.map(source => Change.plug_source(source, Int(source)))
      + List.filled_by(
        4,
        channel => Change.gain(channel, [40, 34, 16, 26][channel] + peaks[channel]),
      )
      + [:phantom(1, true)]
    2 => wedge(:singer, :aux1, [(0, -6), (1, -12), (2, -9)], it => slip() - peaks[it])
    3 => wedge(
      :keyboardist,
      :aux2,
      [(0, -10), (1, -14), (2, -5), (3, -13)],
      it => slip() - peaks[it],
    )
    4 => wedge(:drummer, :aux3, [(0, -12), (2, -11), (3, -8)], it => slip() - peaks[it])
    5 => List.filled_by(4, it => Change.fader(it, [-4, -9, -8, -10][it] + slip() - peaks[it]))
      + [:master_mute(:main, false)]
    else => {
      was = round.rig.strips[1]
      [
        :mute(4, true), :plug_source(:guitar, 4), :phantom(4, true), :gain(4, was.gain),
        :fader(4, was.fader), :send(4, :aux1, was.send(:aux1)), :send(4, :aux2, was.send(:aux2)),
        :mute(4, false),
      ]
    }
  }
}

fn wedge(
  listener: Listener,
  aux: Aux,
  levels: [(Int, Int)],
  offset: fn(Int) -> Int,
) -> List<Change> {
  var changes: List<Change> = [:plug_speaker(listener, aux.bus), :power(listener, true)]
  for (channel, level) in levels { changes.push(:send(channel, aux, level + offset(channel))) }
  changes
}

fn round_of(session: Session) -> Round { session.current else panic("the night is over") }

// Answers this many requests, and expects each to be accepted on the desk that the last one left.
fn follow_hints(count: Int, peaks: [Int], slip: fn() -> Int) -> Session {
  var session = Lesson.gig_night.start(0)
  for number in 1..=count {
    for change in hinted_answer(round_of(session), number, peaks, slip) {
      session.act(:change(change))
    }

    session.ask()
    expect round_of(session).verdict == :accepted and not round_of(session).has_banged()
    session.move_on()
    expect not session.was_set_afresh()
  }

  session
}

// Makes these changes in a request, after the very levels asked for in those before it, and asks.
fn tried(number: Int, changes: fn(List<Change>) -> List<Change>) -> Round {
  var round = round_of(follow_hints(number - 1, [0; 4], () => 0))
  for change in changes(hinted_answer(round, number, [0; 4], () => 0)) {
    round.act(:change(change))
  }

  round.ask()
  round
}

test "the hints earn three stars with any levels in range, and never set the desk up afresh" (
  seed: u32,
) {
  set_time_limit(3m)
  var dice = random.new(seed)
  peaks = List.filled_by(4, _ => [-6, 6, dice.below(13) - 6][dice.below(3)])
  session = follow_hints(gig_night().size, peaks, () => [-3, 3, dice.below(7) - 3][dice.below(3)])
  expect session.star_count() == 3
}

test "so do the very levels asked for, and the ends of every range at once" {
  (peak, slip) = (each(-6, 0, 6), each(-3, 0, 3))
  expect follow_hints(gig_night().size, [peak; 4], () => slip).star_count() == 3
}

test "the disco left every channel open to the audience alone" {
  channel = each(0..5)
  expect tried(1, _ => [:plug_source(:voice, channel)]).just_banged == [:audience]
  expect tried(6, _ => [:plug_source(:guitar, 4)]).just_banged == [:audience]
}

test "the line check is refused if anyone hears anything, however little" {
  expect tried(1, hinted => hinted + [:master_mute(:main, false)]).verdict == :refused

  // The faders are at -10, so with the master at -30 nothing can be heard.
  master = each(-31..=-27)
  round = tried(1, hinted => hinted + [:master_fader(:main, master), :master_mute(:main, false)])
  expect (round.verdict == :accepted) == (master <= -30)
  expect round.request.wanted_range(round.rig, :voice, :audience) == (-40, -40)
}

test "Mara's voice may be 3 dB out, and she wants no drums" {
  volume = each(-10, -9, -3, -2)
  expect (tried(2, hinted => hinted + [:send(0, :aux1, volume)]).verdict == :accepted)
    == (-9 <= volume <= -3)
  expect tried(2, hinted => hinted + [:send(3, :aux1, -20)]).verdict == :refused
}
