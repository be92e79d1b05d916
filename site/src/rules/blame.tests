import ./agreement { Agreement }
import ./band { Source }
import ./cue { Cue, Wish }
import ./desk { Aux }
import ./path { mix_load }
import ./request { Fault }
import ./rig { Change }
import ./setups { working_rig }

fn first_round(before: Rig, wishes: [Wish]) -> Round {
  Round(Cue { asker: :drummer, words: "", wishes, hint: "", moral: "" }, before, Agreement(before))
}

// Each trouble and its stage, when these changes answer Dev's request for more voice.
fn stages_blamed(changes: [Change]) -> List<(Fault, Source, Listener, Stage?)> {
  round = first_round(working_rig(), [:more(Part(:voice, :drummer))])
  rig = working_rig().after(changes)
  round.request.troubles(rig)
    .map(it => (it.fault, it.part.source, it.part.listener, blame_for(round, rig, it)?.stage))
}

test "the gain gives Dev his voice, but changes it for everyone else" {
  expect stages_blamed([:gain(0, 45)]) == [
    (:change, :voice, :audience, :gain),
    (:change, :voice, :singer, :gain),
    (:change, :voice, :keyboardist, :gain),
  ]
}

test "Dev's master changes the rest of his own mix" {
  expect stages_blamed([:master_fader(:aux3, 5)])
    == [(:change, :keys, :drummer, :master), (:change, :drums, :drummer, :master)]
}

test "a sound that vanishes or appears is a change, unless it's too quiet to hear" {
  expect stages_blamed([:main_switch(3, false)]) == [(:change, :drums, :audience, :send)]
  expect stages_blamed([:send(3, :aux1, -20)]) == [(:change, :drums, :singer, :send)]
  expect stages_blamed([:send(3, :aux1, -39)]) == []
}

test "a change is blamed on the stage after which it's never made up for" {
  made_up_for: List<Change> = [
    :gain(3, 31), :fader(3, -15), :send(3, :aux2, -18), :send(3, :aux3, -13),
  ]
  expect stages_blamed(made_up_for) == []
  expect stages_blamed(made_up_for + [:master_fader(:main, -3)])
    .has((:change, :drums, :audience, :master))
}

test "a gain that went up isn't blamed for a sound that's quieter, or gone" {
  expect stages_blamed([:gain(0, 45), :fader(0, -19)]).has((:change, :voice, :audience, :fader))
  expect stages_blamed([:gain(0, 45), :fader(0, -9), :mute(0, true)])
    .has((:change, :voice, :audience, :mute))
}

test "a sound that strays into a mix is blamed on its send, and not on a cable that was needed" {
  loose: List<Change> = [:plug_source(:guitar, none), :plug_speaker(:drummer, none)]
  round = first_round(working_rig().changed(each(loose)), [])
  stray = Trouble { fault: :change, part: Part(:guitar, :drummer) }
  expect blame_for(round, working_rig().changed(:send(1, :aux3, -10)), stray)?.stage == :send
}

test "a speaker that's moved isn't blamed for what its channel does" {
  expect stages_blamed([:plug_speaker(:drummer, :aux1), :gain(2, 22)])
    .has((:change, :keys, :drummer, :gain))
}

test "a speaker that's moved to another output is blamed for what changes" {
  expect stages_blamed([:plug_speaker(:audience, :aux3)])
    .has((:change, :voice, :audience, :speaker))
}

test "a gain that's right passes its blame to the fader of a mix that's on Post, and no other's does" {
  before = working_rig().changed(:post_fader(:aux3, true))
  request = first_round(before, [:goal(:good_input(:keys))]).request
  rig = before.after([:gain(2, 21), :gain(3, 31)])
  expect blame_for_change(before, rig, Part(:keys, :drummer), request) == Blame { stage: :fader }
  expect blame_for_change(before, rig, Part(:drums, :drummer), request) == Blame { stage: :gain }
}

test "a sound that gets past a closed fader when Post goes off is blamed on its send" {
  before = working_rig().after([:post_fader(:aux3, true), :fader(2, off)])
  rig = before.changed(:post_fader(:aux3, false))
  expect blame_for_change(before, rig, Part(:keys, :drummer), first_round(before, []).request)
    == Blame { stage: :send, is_for_post: true }
}

test "every trouble has a stage at which it came in" (changes: List<Change>) {
  expect stages_blamed(changes).all(found => found.3 is not none)
}

const cut_off = -1000

fn switched(is_on: Bool) -> Int {
  if is_on { 0 } else { cut_off }
}

fn faded(volume: Int) -> Int {
  if volume == off { cut_off } else { volume }
}

// What one stage does to a level, read from its own controls on `rig`. The stage is the one on the
// channel and the bus that `routes` first gives, since a cable on `rig` may be unplugged.
fn lift(rig: Rig, routes: [Rig], part: Part, stage: Stage) -> Int {
  Part { source, listener } = part
  channel = routes.filter_map(it => it.channel_of(source))[0]
  bus = routes.filter_map(it => it.bus_of(listener))[0]
  (strip, master, load) = (rig.strips[channel], rig.master(bus), mix_load(rig, bus))
  match stage {
    :source => 0
    :cable => switched(
      rig.channel_of(source) == channel
        and rig.broken_line != channel
        and (strip.has_phantom or not source.needs_phantom)
    )
    :gain => min(strip.gain, 12 - source.level)
    :mute => switched(not strip.is_muted)
    :fader if aux_of(bus) is some(aux) and not rig.is_post_fader(aux) => 0
    :fader => faded(strip.fader)
    :send => if aux_of(bus) is some(aux) {
      faded(strip.send(aux))
    } else {
      switched(strip.is_in_main)
    }
    :mix => min(0, 12 - load)
    :master => switched(not master.is_muted) + min(faded(master.fader), max(0, 12 - load))
    :speaker => switched(rig.bus_of(listener) == bus and rig.is_powered(listener))
  }
}

test "the stage that's blamed for a change has itself moved the sound that way" (
  earlier: List<Change>,
  moves: List<Change>,
) {
  before = working_rig().after(earlier)
  round = first_round(before, [])

  // Starting from the working rig mends what the earlier changes broke.
  now = each(before, working_rig()).after(moves)
  for trouble in round.request.troubles(now).filter(it => it.fault == :change) {
    blame = blame_for(round, now, trouble) else panic("no stage was blamed")
    blamed = blame.stage

    // A speaker on another output answers for all that comes after the channel's mute.
    is_moved = blamed == :speaker
      and now.bus_of(trouble.part.listener) != before.bus_of(trouble.part.listener)
    stages = if blame.is_for_post {
      // The send is named in place of the fader that Post took away.
      aux = Aux.all.first_where(it => it.bus == now.bus_of(trouble.part.listener))
        else panic("no Aux")
      expect blamed == :send and before.is_post_fader(aux) and not now.is_post_fader(aux)
      List.filled(1, Stage.fader)
    } else {
      Stage.all.filter(it => it == blamed or (is_moved and Int(it) > Int(Stage.mute)))
    }

    lift_now = stages.sum(stage => lift(now, [now, before], trouble.part, stage))
    on_old_route = stages.sum(stage => lift(before, [before, now], trouble.part, stage))
    on_new_route = stages.sum(stage => lift(before, [now, before], trouble.part, stage))
    if round.request.shift(now, trouble.part) > 0 {
      expect lift_now > on_old_route or on_new_route == cut_off
    } else {
      expect lift_now < on_old_route
    }
  }
}
