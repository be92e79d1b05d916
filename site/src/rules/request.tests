import ./desk { Aux, aux_of, off }
import ./path { mix_load }
import ./rig { Change }
import ./setups { working_rig }

fn first_request(before: Rig, goals: [Goal]) -> Request {
  Request { before, agreed: Agreement(before), goals }
}

// Dev has the voice at -12 dB.
fn more_voice_for_dev() -> Request {
  first_request(working_rig(), [:level(Part(:voice, :drummer), -8, -4)])
}

fn is_met_by(changes: [Change]) -> Bool {
  more_voice_for_dev().is_met(working_rig().after(changes))
}

fn origins(changes: [Change]) -> List<(Fault, Source, Listener, Stage?)> {
  (request, rig) = (more_voice_for_dev(), working_rig().after(changes))
  request.troubles(rig)
    .map(it => (it.fault, it.part.source, it.part.listener, request.origin(rig, it)?.stage))
}

test "Dev's send meets his request, within the range that he asked for" {
  volume = each(-12..=0)
  expect is_met_by([:send(0, :aux3, volume)]) == (-8 <= volume <= -4)
}

test "the gain gives Dev his voice, but changes it for everyone else" {
  expect not is_met_by([:gain(0, 45)])
  expect origins([:gain(0, 45)]) == [
    (:change, :voice, :audience, :gain),
    (:change, :voice, :singer, :gain),
    (:change, :voice, :keyboardist, :gain),
  ]
}

test "Dev's master changes the rest of his own mix" {
  expect origins([:master_fader(:aux3, 5)])
    == [(:change, :keys, :drummer, :master), (:change, :drums, :drummer, :master)]
}

test "another mix may move by 2 dB either way, and no more" {
  step = each(-4..=4)
  expect is_met_by([:send(0, :aux3, -6), :fader(2, -8 + step)]) == (-2 <= step <= 2)
}

test "a sound that vanishes or appears is a change, unless it's too quiet to hear" {
  expect origins([:main_switch(3, false)]) == [(:change, :drums, :audience, :send)]
  expect origins([:send(3, :aux1, -20)]) == [(:change, :drums, :singer, :send)]
  expect origins([:send(3, :aux1, -39)]) == []
}

test "a change is blamed on the stage after which it's never made up for" {
  made_up_for: List<Change> = [
    :gain(3, 31), :fader(3, -15), :send(3, :aux2, -18), :send(3, :aux3, -13),
  ]
  expect origins(made_up_for) == []
  expect origins(made_up_for + [:master_fader(:main, -3)])
    .has((:change, :drums, :audience, :master))
}

test "a gain that went up isn't blamed for a sound that's quieter, or gone" {
  expect origins([:gain(0, 45), :fader(0, -19)]).has((:change, :voice, :audience, :fader))
  expect origins([:gain(0, 45), :fader(0, -9), :mute(0, true)])
    .has((:change, :voice, :audience, :mute))
}

test "a sound that strays into a mix is blamed on its send, and not on a cable that was needed" {
  loose: List<Change> = [:plug_source(:guitar, none), :plug_speaker(:drummer, none)]
  request = first_request(working_rig().changed(each(loose)), [])
  stray = Trouble { fault: :change, part: Part(:guitar, :drummer) }
  expect request.origin(working_rig().changed(:send(1, :aux3, -10)), stray)?.stage == :send
}

test "a speaker that's moved isn't blamed for what its channel does" {
  expect origins([:plug_speaker(:drummer, :aux1), :gain(2, 22)])
    .has((:change, :keys, :drummer, :gain))
}

test "a speaker that's moved to another output is blamed for what changes" {
  expect origins([:plug_speaker(:audience, :aux3)]).has((:change, :voice, :audience, :speaker))
}

test "a gain that's right passes its blame to the fader of a mix that's on Post, and no other's does" {
  before = working_rig().changed(:post_fader(:aux3, true))
  request = first_request(before, [:good_input(:keys)])
  rig = before.after([:gain(2, 21), :gain(3, 31)])
  expect request.blame(before, rig, Part(:keys, :drummer)) == Blame { stage: :fader }
  expect request.blame(before, rig, Part(:drums, :drummer)) == Blame { stage: :gain }
}

test "a sound that gets past a closed fader when Post goes off is blamed on its send" {
  before = working_rig().after([:post_fader(:aux3, true), :fader(2, off)])
  rig = before.changed(:post_fader(:aux3, false))
  expect first_request(before, []).blame(before, rig, Part(:keys, :drummer))
    == Blame { stage: :send, is_for_post: true }
}

test "a voice is on top only while what's under it can still be heard" {
  goal = Goal.on_top(Part(:voice, :singer), :keys)
  volume = each(-40, -25, -24, -12, -11)
  expect goal.is_reached(working_rig().changed(:send(2, :aux1, volume))) == [-24, -12].has(volume)
}

test "silence isn't just under a voice that can hardly be heard" {
  volume = each(-39, -40)
  rig = working_rig().after([:fader(0, -36), :fader(1, volume)])
  expect Goal.just_under(Part(:guitar, :audience), :voice).is_reached(rig) == (volume == -39)
}

test "an input is good from -6 to +6 dB" {
  gain = each(33, 34, 46, 47)
  rig = working_rig().changed(:gain(0, gain))
  expect Goal.good_input(:voice).is_reached(rig) == [34, 46].has(gain)
}

test "every trouble has a stage at which it came in" (changes: List<Change>) {
  expect origins(changes).all(found => found.3 is not none)
}

const cut_off = -1000

fn switched(is_on: Bool) -> Int {
  if is_on { 0 } else { cut_off }
}

fn faded(volume: Int) -> Int {
  if volume == off { cut_off } else { volume }
}

// What one stage does to a level, read from its own controls on `rig`. The stage is the one on the
// channel and the bus that `routes` first gives, since a cable on `rig` may be unplugged.
fn lift(rig: Rig, routes: [Rig], part: Part, stage: Stage) -> Int {
  Part { source, listener } = part
  channel = routes.filter_map(it => it.channel_of(source))[0]
  bus = routes.filter_map(it => it.bus_of(listener))[0]
  (strip, master, load) = (rig.strips[channel], rig.master(bus), mix_load(rig, bus))
  match stage {
    :source => 0
    :cable => switched(
      rig.channel_of(source) == channel
        and rig.broken_line != channel
        and (strip.has_phantom or not source.needs_phantom)
    )
    :gain => min(strip.gain, 12 - source.level)
    :mute => switched(not strip.is_muted)
    :fader if aux_of(bus) is some(aux) and not rig.is_post_fader(aux) => 0
    :fader => faded(strip.fader)
    :send => if aux_of(bus) is some(aux) {
      faded(strip.send(aux))
    } else {
      switched(strip.is_in_main)
    }
    :mix => min(0, 12 - load)
    :master => switched(not master.is_muted) + min(faded(master.fader), max(0, 12 - load))
    :speaker => switched(rig.bus_of(listener) == bus and rig.is_powered(listener))
  }
}

test "the stage that's blamed for a change has itself moved the sound that way" (
  earlier: List<Change>,
  moves: List<Change>,
) {
  before = working_rig().after(earlier)
  request = first_request(before, [])

  // Starting from the working rig mends what the earlier changes broke.
  now = each(before, working_rig()).after(moves)
  for trouble in request.troubles(now).filter(it => it.fault == :change) {
    blame = request.origin(now, trouble) else panic("no stage was blamed")
    blamed = blame.stage

    // A speaker on another output answers for all that comes after the channel's mute.
    is_moved = blamed == :speaker
      and now.bus_of(trouble.part.listener) != before.bus_of(trouble.part.listener)
    stages = if blame.is_for_post {
      // The send is named in place of the fader that Post took away.
      aux = Aux.all.first_where(it => it.bus == now.bus_of(trouble.part.listener))
        else panic("no Aux")
      expect blamed == :send and before.is_post_fader(aux) and not now.is_post_fader(aux)
      List.filled(1, Stage.fader)
    } else {
      Stage.all.filter(it => it == blamed or (is_moved and Int(it) > Int(Stage.mute)))
    }

    lift_now = stages.sum(stage => lift(now, [now, before], trouble.part, stage))
    on_old_route = stages.sum(stage => lift(before, [before, now], trouble.part, stage))
    on_new_route = stages.sum(stage => lift(before, [now, before], trouble.part, stage))
    if request.shift(now, trouble.part) > 0 {
      expect lift_now > on_old_route or on_new_route == cut_off
    } else {
      expect lift_now < on_old_route
    }
  }
}
