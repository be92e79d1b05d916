// Plays the lessons with answers that no hint suggests: any sockets, gains, masters and Post
// switches, with every mix drifting as far as the tolerance lets it.
import random { Rng }
import ../rules/band { Listener, Part, Source, all_parts }
import ../rules/desk { Aux, Bus, Channel, Volume, aux_of, max_volume, off }
import ../rules/faults { distortion_stage, distorts, feeds_back, hiss_stage, hisses }
import ../rules/model_answer { model_answer }
import ../rules/path { loudness }
import ../rules/request { Request }
import ../rules/rig { Change }
import ../rules/round { Round }
import ../testing/answers { answer, round_of }
import ./lesson { Lesson }

fn odd_level(request: Request, part: Part, edit dice: Rng) -> Int {
  (low, high) = request.wanted_range(request.before, part) else (-24, 2)
  [low, high, low + dice.below(high - low + 1)][dice.below(3)]
}

fn odd_attempt(request: Request, edit dice: Rng) -> List<Change> {
  var channels = List.filled_by(5, index => index).filter(it => it != request.before.broken_line)
  var buses: List<Bus> = Bus.all
  dice.shuffle(edit channels)
  if dice.chance(0.5) { dice.shuffle(edit buses) }

  var changes = List<Change>()
  for aux in Aux.all { changes.push(:post_fader(aux, dice.chance(0.3))) }
  for index, listener in Listener.all {
    changes += [:plug_speaker(listener, buses[index]), :power(listener, true)]
    changes += [:master_mute(buses[index], false), :master_fader(buses[index], 8 - dice.below(25))]
  }

  outputs = request.before.after(changes)
  for index, source in Source.all {
    channel: Channel = channels[index]
    peak = 12 - dice.below(25)
    changes += [:plug_source(source, channel), :phantom(channel, true), :mute(channel, false)]
    changes += [:gain(channel, peak - source.level)]

    // Main comes first, so the fader is known by the time that a send follows it.
    var fader = 0
    for bus in Bus.all {
      listener = outputs.listener_on(bus) else panic("every output has a speaker")
      level = odd_level(request, Part(source, listener), edit dice)
      needed = level - peak - outputs.master(bus).fader
      if aux_of(bus) is some(aux) {
        send = if outputs.is_post_fader(aux) { needed - fader } else { needed }
        changes.push(:send(channel, aux, if level <= -40 { off } else { within_travel(send) }))
      } else {
        if level > -40 { fader = within_travel(needed) }
        changes += [:main_switch(channel, level > -40), :fader(channel, fader)]
      }
    }
  }

  for goal in request.goals {
    if goal is :packed(job) { changes += job.changes() }
  }

  changes
}

fn within_travel(volume: Int) -> Volume { volume.clamp(off, max_volume) }

fn odd_answer(request: Request, edit dice: Rng) -> List<Change>? {
  for _ in 0..500 {
    changes = odd_attempt(request, edit dice)
    if request.is_met(request.before.after(changes)) { return changes }
  }

  none
}

// Whether what the musician says is true. This is taken from their words, and not from the cue's
// symptoms, so that it notices a symptom that's wrong or missing.
fn is_as_they_say(round: Round) -> Bool {
  rig = round.rig
  said = "{round.cue.words}"
  heard = all_parts().filter(it => loudness(rig, it) > -40)
  moved = all_parts().filter(it => (rise(round, it)).abs() > 2)
  meanings: List<(Str, Bool)> = [
    ("anyone hear the keys", heard.all(it => it.source != :keys)),
    ("drums have dropped out", loudness(rig, Part(:drums, :audience)) == -40 and moved.size == 1),
    ("guitar’s gone dead", heard.all(it => it.source != :guitar)),
    ("nothing in it at all", heard.all(it => it.listener != :drummer)),
    ("I’ve no voice", heard.all(it => it.source != :voice)),
    (
      "guitar has just vanished",
      heard.all(it => it.source != :guitar) and rise(round, Part(:guitar, :singer)) < 0,
    ),
    ("wasp in a tin", distortion_stage(rig, Part(:keys, :keyboardist)) == :gain),
    ("the right volume", rise(round, Part(:keys, :keyboardist)).abs() <= 2),
    (
      "hiss all over",
      hisses(rig, Part(:guitar, :audience)) and hiss_stage(rig, Part(:guitar, :audience)) == :gain,
    ),
    ("everything in my wedge", Source.all.all(source => distorts(rig, Part(source, :keyboardist)))),
    ("Make it stop", feeds_back(rig, Part(:voice, :singer))),
    ("drowning me", loudness(rig, Part(:keys, :singer)) > loudness(rig, Part(:voice, :singer))),
    ("tidied the cables", feeds_back(rig, Part(:voice, :singer))),
    ("still got my drums", heard.all(it => it.source != :drums)),
    ("all gone quiet", heard.all(it => it.listener != :audience)),
    ("see that Mara’s singing", loudness(rig, Part(:voice, :keyboardist)) == -40),
    ("Dev keeps wincing", rise(round, Part(:voice, :drummer)) > 2),
    (
      "pressing buttons",
      Aux.all.any(it => rig.is_post_fader(it) and rig.bus_of(:drummer) == it.bus),
    ),
  ]

  meant = meanings.filter(it => said.contains(it.0))
  meant.is_empty() == round.cue.mishaps.is_empty() and meant.all(it => it.1)
}

fn rise(round: Round, part: Part) -> Int {
  loudness(round.rig, part) - loudness(round.unharmed, part)
}

// Returns how many of the answers were odd ones.
fn play_oddly(lesson: Lesson, seed: u32) -> Int {
  var dice = random.new(seed), session = lesson.start(seed), odd_count = 0
  while copy session.current is some(round) {
    expect is_as_they_say(round)
    expect round.request.goals.any(goal => not goal.is_reached(round.rig))

    var plainly = copy session
    answer(edit plainly, model_answer(round.request))
    answered = round_of(plainly)
    expect answered.verdict == :accepted and not answered.has_banged()
    expect not answered.has_caused(:feedback) and not answered.has_caused(:distortion)

    if dice.chance(0.8) and odd_answer(round.request, edit dice) is some(changes) {
      answer(edit session, changes)
      expect session.current?.verdict == :accepted
      odd_count += 1
    } else {
      answer(edit session, odd_attempt(round.request, edit dice))
    }

    session.move_on()
  }

  odd_count
}

test "after odd answers and skips, each request is true, unmet and can be met safely" (seed: u32) {
  set_time_limit(3m)
  for lesson in Lesson.all.filter(it => it.has_stars) { _ = play_oddly(lesson, seed) }
}

test "odd answers are found often enough for that to mean something" {
  lesson = each(Lesson.all.filter(it => it.has_stars))
  found = List.filled_by(10, seed => play_oddly(lesson, u32(seed))).sum()
  expect found * 2 > 10 * lesson.start(0).cues.size
}
