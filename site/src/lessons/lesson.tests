import ../rules/agreement { Agreement }
import ../rules/band { Listener, Source, all_parts }
import ../rules/desk { Bus, Channel, Volume }
import ../rules/faults { distorts, hisses }
import ../rules/path { loudness }
import ../rules/request { Fault }
import ../rules/rig { Change }
import ../testing/answers {
  answer, into_hall, keys_peaking_at, meet, opening_faults, round_after, round_of, session_after,
  set_strip,
}

// Answers each request in turn, and returns the faults that each began with.
fn play(lesson: Lesson, answers: [List<Change>]) -> List<List<Fault>> {
  session = session_after(lesson, answers)
  expect session.current is none and session.star_count() == 3
  expect session.finished.all(round => not round.request.is_met(round.request.before))
  session.finished.map(opening_faults)
}

fn while_muted(channel: Channel, changes: List<Change>) -> List<Change> {
  [Change.mute(channel, true)] + changes + [:mute(channel, false)]
}

const wedges_swapped_back: List<Change> = [
  :power(:singer, false),
  :power(:drummer, false),
  :plug_speaker(:singer, :aux1),
  :plug_speaker(:drummer, :aux3),
  :power(:singer, true),
  :power(:drummer, true),
]

test "First sound can be done as its hints say" {
  _ = play(:first_sound, [
    [:plug_source(:voice, 0), :gain(0, 40)],
    [
      :plug_speaker(:audience, :main), :power(:audience, true), :main_switch(0, true),
      :fader(0, -4),
    ],
    [:plug_speaker(:singer, :aux1), :power(:singer, true), :send(0, :aux1, -6)],
    while_muted(1, into_hall(:guitar)),
    while_muted(2, into_hall(:keys)) + while_muted(3, into_hall(:drums)),
  ])
}

test "More me can be done as its hints say" {
  _ = play(:more_me, [
    [:send(0, :aux3, -6)],
    [:send(2, :aux1, -15)],
    [:fader(1, -4)],
    [:master_fader(:aux2, 5)],
    [:fader(2, -3), :send(2, :aux3, -8)],
  ])
}

test "Lost signals can be done as its hints say" {
  _ = play(:lost_signals, [
    [:mute(2, false)],
    [:main_switch(3, true)],
    while_muted(1, [:phantom(1, true)]),
    [:plug_speaker(:drummer, :aux3), :power(:drummer, true)],
    while_muted(4, [:plug_source(:voice, 4)] + set_strip(4, working_rig().strips[0])),
  ])
}

test "Fuzz and hiss has the faults that it complains of, and can be done as its hints say" {
  faults = play(:fuzz_and_hiss, [
    set_strip(2, working_rig().strips[2]),
    [:fader(1, -9), :send(1, :aux1, -12), :send(1, :aux2, -14), :gain(1, 34)],
    [:master_fader(:aux2, 0), :send(2, :aux2, -5)],
  ])

  expect faults == [[:distortion], [:hiss], [:distortion]]
}

test "Feedback howls when it says so, and can be done as its hints say" {
  faults = play(:feedback, [
    [:master_fader(:aux1, 0)],
    [:send(2, :aux1, -13)],
    [:send(0, :aux3, 5)],
    wedges_swapped_back,
  ])

  expect faults == [[:feedback, :ringing], [], [], [:feedback]]
}

test "ringing on the way costs no star" {
  _ = play(:feedback, [
    [:master_fader(:aux1, 0)],
    [:send(2, :aux1, -24), :send(0, :aux1, 2), :send(0, :aux1, -1)],
    [:send(0, :aux3, 5)],
    wedges_swapped_back,
  ])
}

// Who got each bang, when these changes are made as a lesson's request begins.
fn bangs_at(lesson: Lesson, number: Int, changes: List<Change>) -> List<List<Listener>> {
  var session = lesson.start(0)
  for _ in 1..number { session.move_on() }
  for change in changes { session.act(:change(change)) }
  session.rounds().flat_map(it => it.moves).map(it => it.banged).filter(it => not it.is_empty())
}

test "the voice moves off its broken line quietly only while the spare channel is closed" {
  move: List<Change> = [:plug_source(:voice, 4)]
  settings = set_strip(4, working_rig().strips[0])
  everyone: List<Listener> = Listener.all
  expect bangs_at(:lost_signals, 5, move + settings) == []
  expect bangs_at(:lost_signals, 5, settings + move) == [everyone]
  expect bangs_at(:lost_signals, 5, [:phantom(0, true)]) == [everyone]
}

test "swapping the wedges back bangs in each that's on, even with their outputs muted" {
  move = Change.plug_speaker(:singer, :aux1)
  expect bangs_at(:feedback, 4, [:power(:singer, false), move]) == [[:drummer]]
  expect bangs_at(:feedback, 4, [:master_mute(:aux1, true), :master_mute(:aux3, true), move])
    == [[:singer, :drummer]]
  expect bangs_at(:feedback, 4, wedges_swapped_back) == []
}

test "Dev can't lose the voice that he was given, 2 dB at a time" {
  volume = each(-13..=-5)
  round =
    round_after(:more_me, [[:send(0, :aux3, -8)], [:send(2, :aux1, -14), :send(0, :aux3, -10)]])
  expect round.request.wanted_range(round.rig, :voice, :drummer) == (-10, -8)
  expect round.request.is_met(round.rig.after([:fader(1, -4), :send(0, :aux3, volume)]))
    == (-10 <= volume <= -8)
}

test "a repair has to come back near the agreed level too" {
  volume = each(-12..=-5)
  round = round_after(:lost_signals, [[:mute(2, false), :fader(3, -8)]])
  expect round.request.wanted_range(round.rig, :drums, :audience) == (-10, -8)
  expect round.request.is_met(round.rig.after([:main_switch(3, true), :fader(3, volume)]))
    == (-10 <= volume <= -8)
}

test "a repair agrees nothing new, and nor does a wish about a gain" {
  round =
    round_after(each(Lesson.lost_signals, :fuzz_and_hiss), [keys_peaking_at(0) + [:fader(2, -6)]])
  expect round.request.agreed.level(:keys, :audience) == -8
}

test "a skip agrees nothing new, even if the request had been accepted" {
  var session = Lesson.more_me.start(0)
  answer(edit session, [:send(0, :aux3, -8)])
  session.act(:change(:send(0, :aux3, -7)))
  session.move_on()
  expect session.current?.request.agreed.level(:voice, :drummer) == -12
}

test "a desk that's set up afresh is agreed afresh" {
  var session = Lesson.feedback.start(0)
  session.move_on()
  meet(edit session, [:send(2, :aux1, -20)])
  expect session.current?.request.agreed.level(:keys, :singer) == -20
  session.move_on()
  expect session.was_set_afresh() and session.current?.request.agreed.level(:keys, :singer) == -9
}

test "just under the voice is 2 to 8 dB under it, as it's heard at that moment" {
  (agreed, voice) = each((-8, -10), (0, 0))
  round = round_after(:first_sound, [
    [:plug_source(:voice, 0), :gain(0, 40)],
    [
      :plug_speaker(:audience, :main),
      :power(:audience, true),
      :main_switch(0, true),
      :fader(0, agreed),
    ],
    [:plug_speaker(:singer, :aux1), :power(:singer, true), :send(0, :aux1, -6)],
  ])

  rig = round.rig.after(into_hall(:guitar) + [:fader(0, voice)])
  expect round.request.wanted_range(rig, :guitar, :audience) == (voice - 8, voice - 2)
  for guitar in -20..=2 {
    expect round.request.is_met(rig.changed(:fader(1, guitar))) == (2 <= voice - guitar <= 8)
  }
}

test "Theo's wedge crackles wherever the keys' gain was accepted" {
  peak = each(-6..=6)
  round =
    round_after(:fuzz_and_hiss, [keys_peaking_at(peak), set_strip(1, working_rig().strips[1])])
  expect opening_faults(round) == [:distortion] and round.unharmed.strips[2].gain == 16 + peak
}

test "Theo touches only a master and a send, even if the keys' gain was left low" {
  var session = session_after(:fuzz_and_hiss, [keys_peaking_at(-4)])
  session.move_on()
  round = round_of(session)
  left = working_rig().after(keys_peaking_at(-4))
  expect round.unharmed == left
  expect Source.all.all(source => distorts(round.rig, source, :keyboardist))
  expect round.rig.after([:master_fader(:aux2, 0), :send(2, :aux2, -1)]) == left
}

test "the keys drown Mara even if their gain and her master were left low" {
  low_master: List<Change> = [
    :master_fader(:aux1, -8), :send(0, :aux1, 4), :send(1, :aux1, -4), :send(2, :aux1, 5),
  ]
  round = round_after(:feedback, [keys_peaking_at(-6) + low_master])
  expect loudness(round.rig, :keys, :singer) > loudness(round.rig, :voice, :singer)
  expect not round.request.is_met(round.rig)
}

test "the drums drop out of the hall even if it was left on an Aux" {
  // Mara has no drums, so with her on Main, taking them out of it would trouble nobody.
  var exchange: List<Change> = [
    :mute(2, false), :plug_speaker(:singer, :main), :plug_speaker(:audience, :aux1),
  ]
  for channel, strip in working_rig().strips {
    exchange += [:fader(channel, strip.send(:aux1)), :send(channel, :aux1, strip.fader)]
  }

  round = round_after(:lost_signals, [exchange])
  expect loudness(round.rig, :drums, :audience) == -40 and not round.request.is_met(round.rig)
}

test "the guitar hisses in the hall even if the Main master was left low" {
  var low_master: List<Change> = [:master_fader(:main, -10)]
  for channel, strip in working_rig().strips { low_master.push(:fader(channel, strip.fader + 10)) }
  round = round_after(:fuzz_and_hiss, [keys_peaking_at(0) + low_master])
  expect hisses(round.rig, :guitar, :audience)
}

test "the grandson's Post button leaves Dev's mix alone even if his master was left low" {
  round = round_after(:more_me, [
    [:master_fader(:aux3, -14), :send(0, :aux3, 10), :send(2, :aux3, 3), :send(3, :aux3, 6)],
    [:send(2, :aux1, -15)],
    [:fader(1, -4)],
    [:master_fader(:aux2, 5)],
  ])

  expect Source.all.map(source => loudness(round.rig, source, :drummer))
    == Source.all.map(source => loudness(round.unharmed, source, :drummer))
}

// Sets everything as the working rig has it, with the spare channel in place of a broken line.
fn rebuild(broken_line: Channel?) -> List<Change> {
  inputs = Source.all.flat_map(source => {
    channel: Channel = if broken_line == Int(source) { 4 } else { Int(source) }
    set_strip(channel, working_rig().strips[Int(source)]) + [:plug_source(source, channel)]
  })

  var outputs = List<Change>()
  for index, listener in Listener.all {
    bus = Bus.all[index]
    outputs += [:master_fader(bus, 0), :master_mute(bus, false)]
    outputs += [:plug_speaker(listener, bus), :power(listener, true)]
  }

  inputs + outputs
}

test "in any drill, each of five different gremlins does harm that can be mended" (seed: u32) {
  var session = Lesson.gremlins.start(seed)
  while copy session.current is some(round) {
    expect not round.request.is_met(round.rig)
    meet(edit session, rebuild(round.rig.broken_line))
  }

  expect session.met_count() == 5
  expect Set.of(session.finished.map(round => "{round.cue.words}")).size == 5
}

fn every_cue() -> List<Cue> {
  Lesson.all.filter(lesson => lesson.has_stars).flat_map(lesson => lesson.start(0).cues)
    + mending.gremlins()
}

test "every request is fair on the rig that it was written for" {
  cue = each(every_cue())
  expect cue.is_fair_afresh()
}

test "every request with a mishap says what's wrong, and that wasn't wrong before" {
  cue = each(every_cue())
  expect cue.symptoms.is_empty() == cue.mishaps.is_empty()
  expect not cue.symptoms.any(symptom => symptom.shows(cue.fresh_rig, cue.fresh_rig))
}

// Whether a cue's words or hint own up to this control having moved, on the usual patch.
fn accounts_for(cue: Cue, control: Change) -> Bool {
  meanings: List<(Str, Bool)> = [
    ("touched a master and a send", control is :send(2, :aux2, _)),
    ("the keys are drowning me", control is :send(2, :aux1, _)),
    ("the voice’s sends", control is :send(0, _, _)),
    ("raise the fader and the sends", control is :gain(2, _) | :fader(2, _) | :send(2, _, _)),
    ("the guitar’s fader and sends", control is :gain(1, _) | :fader(1, _) | :send(1, _, _)),
    ("its sends were moved", control is :send(_, :aux3, _)),
  ]

  meanings.any(it => it.1 and "{cue.words} {cue.hint}".contains(it.0))
}

type Peak = Int where -12 <= it <= 12

test "a mishap that turns a send up moves only the channel controls that it owns up to" (
  peak: Peak,
  master: Volume,
) {
  set_time_limit(2m)
  gains = Source.all.map(source => Change.gain(Int(source), peak - source.level))
  masters = Bus.all.map(bus => Change.master_fader(bus, master))
  left = working_rig().after(gains + masters)
  for cue in every_cue() {
    var moved = List<Change>()
    for channel, strip in cue.request(left, Agreement(left)).before.strips {
      moved += set_strip(channel, strip).filter(control => left.changed(control) != left)
    }

    if moved.any(it => it is :send(channel, aux, to) and to > left.strips[channel].send(aux)) {
      expect moved.filter(control => not accounts_for(cue, control)) == []
    }
  }
}

// The claims lift the tolerance from whatever a wish mentions, whoever's mix that's in.
test "only a repair or packing away lifts the tolerance from anyone's mix but the asker's" {
  cue = each(
    every_cue().filter(it => not it.wishes.any(wish => wish is :as_it_was | :goal(:packed(_))))
  )
  request = cue.request(cue.fresh_rig, Agreement(cue.fresh_rig))
  expect all_parts()
    .all(it => it.listener == cue.asker or not request.frees(it.source, it.listener))
}

test "drills differ" { expect drill(1) != drill(2) }
