// Follows each lesson's hints across the range that's accepted, in every combination with skips.
// Each request has to be fair on the very desk that it's left, so none of these sets it up afresh.
import ../rules/agreement { Agreement }
import ../rules/band { Part, Source, all_parts }
import ../rules/cue { Cue }
import ../rules/desk { Aux, Channel, off }
import ../rules/path { loudness }
import ../rules/rig { Change, Rig }
import ../rules/setups { voice_only_rig, working_rig }
import ./mending
import ./mixing
import ../testing/answers { into_hall }

// Two desks count as one if they're set alike, and the same levels are agreed.
type Desks { agreements: Map<(Rig, List<Int>), Agreement> = Map() }

fn Desks.add(edit self, rig: Rig, agreed: Agreement) {
  @agreements[(rig, all_parts().map(it => agreed.level(it)))] = agreed
}

// The desks that the next of these cues may be left.
type Walk { cues: List<Cue>, desks: Desks }

fn Walk.new(cues: [Cue], rig: Rig) -> Walk {
  var desks = Desks {}
  desks.add(rig, Agreement(rig))
  Walk { cues, desks }
}

// Gives each answer on each desk, and expects them all to be accepted.
fn Walk.answer(edit self, answers: fn(Rig) -> List<List<Change>>, may_skip: Bool = true) {
  cue = @cues.remove(0)
  var left = Desks {}
  for key, agreed in @desks.agreements {
    desk = key.0
    expect cue.is_fair(desk, agreed)
    if may_skip { left.add(desk, agreed) }
    request = cue.request(desk, agreed)
    for changes in answers(desk) {
      answered = request.before.after(changes)
      expect request.is_met(answered)
      left.add(answered, agreed.renewed(request.goals, answered))
    }
  }

  @desks = left
}

fn sweep(low: Int, high: Int, answer: fn(Int) -> List<Change>) -> List<List<Change>> {
  List.filled_by(high - low + 1, step => answer(low + step))
}

// Where the voice was left on its meter, or 0 dB if that was skipped.
fn voice_peak(desk: Rig) -> Int {
  if desk.channel_of(:voice) is none { 0 } else { desk.strips[0].gain - 40 }
}

test "First sound carries any hinted answer on, so long as the hall gets its voice" {
  set_time_limit(3m)
  var walk = Walk(mixing.first_sound(), Rig {})
  walk.answer(_ => sweep(34, 46, gain => [:plug_source(:voice, 0), :gain(0, gain)]))
  walk.answer(
    desk => sweep(-8, 0, level => into_hall(:voice, peak: voice_peak(desk), level: level))
  )
  walk.answer(desk => sweep(-10, -2, level => [
    :plug_source(:voice, 0),
    :gain(0, 40 + voice_peak(desk)),
    :plug_speaker(:singer, :aux1),
    :power(:singer, true),
    :send(0, :aux1, level - voice_peak(desk)),
  ]))

  // A hall with no voice has nothing for the guitar to be under, so that desk is set up afresh.
  walk.desks.agreements.retain((key, _) => loudness(key.0, Part(:voice, :audience)) > -40)
  walk.desks.add(voice_only_rig(), Agreement(voice_only_rig()))

  // There are over a thousand desks by now, so this has just the ends of the gain's range.
  walk.answer(desk => {
    voice = loudness(desk, Part(:voice, :audience))
    [-6, 6].flat_map(
      peak => sweep(voice - 8, voice - 2, level => into_hall(:guitar, peak: peak, level: level))
    )
  })

  walk.answer(_ => [into_hall(:keys, peak: -6, level: -6) + into_hall(:drums, peak: 6, level: -14)])
  expect walk.cues.is_empty()
}

test "More me carries any hinted answer on" {
  set_time_limit(3m)
  var walk = Walk(mixing.more_me(), working_rig())
  walk.answer(_ => sweep(-8, -4, volume => [:send(0, :aux3, volume)]))
  walk.answer(_ => sweep(-17, -13, volume => [:send(2, :aux1, volume)]))
  walk.answer(_ => sweep(-5, -1, volume => [:fader(1, volume)]))
  walk.answer(_ => sweep(4, 8, volume => [:master_fader(:aux2, volume)]))
  walk.answer(_ => sweep(4, 8, step => [:fader(2, -8 + step), :send(2, :aux3, -3 - step)]))
  expect walk.cues.is_empty()
}

// Sets a channel so that its source peaks at `peak`, and everyone hears it `drift` louder than on
// the working rig.
fn leveled(source: Source, channel: Channel, peak: Int, drift: Int) -> List<Change> {
  strip = working_rig().strips[Int(source)]
  var changes: List<Change> = [
    :plug_source(source, channel),
    :gain(channel, strip.gain + peak),
    :fader(channel, strip.fader + drift - peak),
    :main_switch(channel, true),
  ]

  for aux in Aux.all {
    if strip.send(aux) != off {
      changes.push(:send(channel, aux, strip.send(aux) + drift - peak))
    }
  }

  changes
}

fn every_leveling(source: Source, channel: Channel) -> List<List<Change>> {
  [-2, -1, 0, 1, 2].flat_map(drift => sweep(-6, 6, peak => leveled(source, channel, peak, drift)))
}

test "Lost signals carries any hinted answer on" {
  set_time_limit(3m)
  var walk = Walk(mending.lost_signals(), working_rig())
  walk.answer(_ => [[:mute(2, false)]])
  walk.answer(_ => [[:main_switch(3, true)]])
  walk.answer(_ => [[:phantom(1, true)]])
  walk.answer(_ => [[:plug_speaker(:drummer, :aux3), :power(:drummer, true)]])
  walk.answer(_ => every_leveling(:voice, 4))
  expect walk.cues.is_empty()
}

test "Fuzz and hiss carries any hinted answer on" {
  set_time_limit(3m)
  var walk = Walk(mending.fuzz_and_hiss(), working_rig())
  walk.answer(_ => every_leveling(:keys, 2))
  walk.answer(_ => every_leveling(:guitar, 1))
  walk.answer(desk => [[:master_fader(:aux2, 0), :send(2, :aux2, desk.strips[2].send(:aux2))]])
  expect walk.cues.is_empty()
}

test "Feedback carries any hinted answer on, so long as Dev gets his voice" {
  set_time_limit(3m)
  var walk = Walk(mending.feedback(), working_rig())
  walk.answer(_ => sweep(-2, 2, volume => [:master_fader(:aux1, volume)]))
  walk.answer(desk => sweep(-24 - desk.master(:aux1).fader, -12, volume => [
    :send(2, :aux1, volume),
  ]))
  walk.answer(_ => sweep(4, 8, volume => [:send(0, :aux3, volume)]), may_skip: false)
  walk.answer(_ => [[:plug_speaker(:singer, :aux1), :plug_speaker(:drummer, :aux3)]])
  expect walk.cues.is_empty()
}

// A mended gremlin leaves the working rig, but for the channels that had to be leveled again.
test "any gremlin is fair after the others have been mended at the ends of their ranges" {
  set_time_limit(3m)
  ends = [(0, 0), (-6, -2), (-6, 2), (6, -2), (6, 2)]
  is_broken = each(false, true)
  var desk = Rig { ..working_rig(), broken_line: if is_broken { 0 } else { none } }
  for source in [Source.voice, :guitar, :keys] {
    (peak, drift) = each(ends)
    channel: Channel = if source == :voice and is_broken { 4 } else { Int(source) }
    desk = desk.after(leveled(source, channel, peak, drift))
  }

  for cue in mending.gremlins() { expect cue.is_fair(desk, Agreement(working_rig())) }
}
