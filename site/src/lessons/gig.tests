import random
import test_tabs { BrowserTab, css }
import ../panels/wording { complaint }
import ../rules/desk { Aux }
import ../rules/rig { Change }
import ../rules/round { Round }
import ../rules/session { Session }
import ./lesson { Lesson }
import ../testing/page_steps { open_lesson, plug, press_all }
import ../testing/answers { answer, meet, round_of }

// The hints' answers. The inputs peak at `peaks`, and `slip` gives how far out each level is.
fn hinted_answer(round: Round, number: Int, peaks: [Int], slip: fn() -> Int) -> List<Change> {
  match number {
    1 => [Change.master_mute(:main, true)]
      + Source.all.map(source => Change.plug_source(source, Int(source)))
      + List.filled_by(
        4,
        channel => Change.gain(channel, [40, 34, 16, 26][channel] + peaks[channel]),
      )
      + [:phantom(1, true)]
    2 => wedge(:singer, :aux1, [(0, -6), (1, -12), (2, -9)], it => slip() - peaks[it])
    3 => wedge(
      :keyboardist,
      :aux2,
      [(0, -10), (1, -14), (2, -5), (3, -13)],
      it => slip() - peaks[it],
    )
    4 => wedge(:drummer, :aux3, [(0, -12), (2, -11), (3, -8)], it => slip() - peaks[it])
    5 => List.filled_by(4, it => Change.fader(it, [-4, -9, -8, -10][it] + slip() - peaks[it]))
      + [:master_mute(:main, false)]
    6 => {
      was = round.rig.strips[1]
      [
        :mute(4, true), :plug_source(:guitar, 4), :phantom(4, true), :gain(4, was.gain),
        :fader(4, was.fader), :send(4, :aux1, was.send(:aux1)), :send(4, :aux2, was.send(:aux2)),
        :mute(4, false),
      ]
    }
    else => Listener.all.map(listener => Change.power(listener, false))
      + Source.all.map(source => Change.plug_source(source, none))
      + Listener.all.map(listener => Change.plug_speaker(listener, none))
      + [:phantom(4, false), :phantom(1, false)]
  }
}

fn wedge(
  listener: Listener,
  aux: Aux,
  levels: [(Int, Int)],
  offset: fn(Int) -> Int,
) -> List<Change> {
  var changes: List<Change> = [:plug_speaker(listener, aux.bus), :power(listener, true)]
  for (channel, level) in levels { changes.push(:send(channel, aux, level + offset(channel))) }
  changes
}

// Answers this many requests, and expects each to be accepted on the desk that the last one left.
fn follow_hints(count: Int, peaks: [Int], slip: fn() -> Int) -> Session {
  var session = Lesson.gig_night.start(0)
  for number in 1..=count {
    meet(edit session, hinted_answer(round_of(session), number, peaks, slip))
    expect not session.finished[number - 1].has_banged() and not session.was_set_afresh()
  }

  session
}

// In an exact answer, every meter peaks at 0 dB, and every level is the very one that's asked for.
const peaks_at_zero = [0; 4]
fn no_slip() -> Int { 0 }

// The night as this request is made, after exact answers to those before it.
fn night_at(number: Int) -> Session { follow_hints(number - 1, peaks_at_zero, no_slip) }

fn exact_answer(number: Int) -> List<Change> {
  hinted_answer(round_of(night_at(number)), number, peaks_at_zero, no_slip)
}

// Makes these changes as a request is made, and asks.
fn tried(number: Int, changes: [Change]) -> Round {
  var session = night_at(number)
  answer(edit session, changes)
  round_of(session)
}

test "the hints earn three stars with any levels in range, and never set the desk up afresh" (
  seed: u32,
) {
  set_time_limit(3m)
  var dice = random.new(seed)
  peaks = List.filled_by(4, _ => [-6, 6, dice.below(13) - 6][dice.below(3)])
  session = follow_hints(gig_night().size, peaks, () => [-3, 3, dice.below(7) - 3][dice.below(3)])
  expect session.star_count() == 3
}

test "so do the very levels asked for, and the ends of every range at once" {
  (peak, slip) = (each(-6, 0, 6), each(-3, 0, 3))
  expect follow_hints(gig_night().size, [peak; 4], () => slip).star_count() == 3
}

test "the disco left every channel open to the audience alone" {
  channel = each(0..5)
  expect tried(1, [:plug_source(:voice, channel)]).just_banged == [:audience]
  expect tried(6, [:plug_source(:guitar, 4)]).just_banged == [:audience]
}

test "the line check is refused if anyone hears anything, however little" {
  expect tried(1, exact_answer(1) + [:master_mute(:main, false)]).verdict == :refused

  // The faders are at -10, so with the master at -30 nothing can be heard.
  master = each(-31..=-27)
  round = tried(1, exact_answer(1) + [:master_fader(:main, master), :master_mute(:main, false)])
  expect (round.verdict == :accepted) == (master <= -30)
  expect round.request.wanted_range(round.rig, Part(:voice, :audience)) == (-40, -40)
}

test "Mara's voice may be 3 dB out, and she wants no drums" {
  volume = each(-10, -9, -3, -2)
  expect (tried(2, exact_answer(2) + [:send(0, :aux1, volume)]).verdict == :accepted)
    == (-9 <= volume <= -3)
  expect tried(2, exact_answer(2) + [:send(3, :aux1, -20)]).verdict == :refused
}

test "packing away is refused for any one thing that's left, which the reply names" {
  cases: List<(Change, Text)> = [
    (:power(:keyboardist, true), "Theo’s wedge switched on"),
    (:plug_source(:drums, 1), "the drums plugged in"),
    (:plug_speaker(:audience, :aux2), "the hall speakers plugged in"),
    (:phantom(4, true), "channel 5’s 48V on"),
  ]

  (change, left) = each(cases)
  round = tried(7, exact_answer(7) + [change])
  expect round.verdict == :refused and complaint(round)?.words == "You’ve left {left}."
}

test "it names something that's left even over a howl" {
  expect complaint(tried(7, [:send(0, :aux1, 5)]))?.words
    == "Ow! There’s feedback from the voice! You’ve left the hall speakers switched on."
}

test "the guitar's line breaks on a fresh desk if Mara was never given a guitar to lose" {
  var session = Lesson.gig_night.start(0)
  for number in 2..=7 {
    session.move_on()
    expect session.was_set_afresh() == (number == 6)
  }
}

// Makes a change with the page's own controls. A switch is taken to be the other way at first.
fn make(tab: BrowserTab, change: Change) {
  match change {
    :plug_source(source, some(channel)) => plug(tab, source.label, "{channel + 1}")
    :plug_source(source, none) => press_all(tab, ["{source.label} cable", "Unplug"])
    :plug_speaker(listener, some(bus)) => plug(tab, cable_of(listener), bus.label)
    :plug_speaker(listener, none) => press_all(tab, ["{cable_of(listener)} cable", "Unplug"])
    :power(listener, _) => tab.press_in("Power to {listener.speaker}", "enter")
    :phantom(channel, _) => tab.click("Channel {channel + 1} 48V")
    :mute(channel, _) => tab.click("Channel {channel + 1} mute")
    :master_mute(bus, _) => tab.click("{bus.label} mute")
    :gain(channel, to) => tab.type("Channel {channel + 1} gain", "{to}")
    :fader(channel, to) => tab.type("Channel {channel + 1} fader", "{to}")
    :send(channel, aux, to) => tab.type("Channel {channel + 1} send to {aux.bus.label}", "{to}")
    else => panic("no hint calls for that")
  }
}

fn cable_of(listener: Listener) -> Text {
  if listener == :audience { "Hall" } else { listener.label }
}

fn play_until_packing(tab: BrowserTab) {
  for number in 1..=6 {
    for change in exact_answer(number) { make(tab, change) }
    press_all(tab, ["How’s that?", "Next request"])
  }
}

test "the whole night is played on the page to three stars, beside those that were saved"
    with test_tabs {
  set_time_limit(3m)
  tab = open_lesson("Gig night")
  tab.store(:local, "sound-check-progress", `{"stars":{"feedback":1,"gremlins":2}}`)
  play_until_packing(tab)
  expect tab.texts(css(".checklist li")) == [
    "All four speakers off",
    "All eight cables out",
    "48V off on all five channels",
    "Clean sound",
  ]
  for change in exact_answer(7).filter(it => it != :phantom(1, false)) { make(tab, change) }
  asks_too_soon = each(true, false)
  if asks_too_soon {
    tab.click("How’s that?")
    expect tab.texts(css(".answer p")) == ["Dev: “You’ve left channel 2’s 48V on.”"]
    expect tab.texts(css(".to-do")) == ["48V off on all five channels"]
  }

  for button in ["Channel 2 48V", "How’s that?", "Finish"] { tab.click(button) }
  expect tab.texts(css(".best")) == ["★", if asks_too_soon { "★★" } else { "★★★" }, "★★"]
  expect tab.is_visible("7 of 7 requests met") and tab.is_visible("Next: Gremlins")
}

test "a phone shows a bang with no scrolling" with test_tabs {
  set_time_limit(3m)
  tab = open_lesson("Gig night")
  tab.resize(390, 800)
  play_until_packing(tab)
  tab.click("Channel 2 48V")
  expect tab.has_text(
    css(".toast"),
    "Bang for the audience, Mara and Theo! You switched 48V off with channel 2 open.",
  )
  notice = tab.bounding_box(css(".toast"))
  expect 0.0 <= notice.x and notice.x + notice.width <= 390.0
  expect 0.0 <= notice.y and notice.y + notice.height <= 800.0
}

test "the line check has one item for silence, and whoever hears something says so" with test_tabs {
  tab = open_lesson("Gig night")
  for change in exact_answer(1) { make(tab, change) }
  tab.type("Main master", "-29")
  for button in ["Main mute", "How’s that?"] { tab.click(button) }
  expect tab.texts(css(".to-do")) == ["Nobody hears anything yet"]
  expect tab.texts(css(".answer p")) == ["Joan, in the audience: “Not yet! I can hear the voice.”"]
}
