import ./band { Part }
import ./cue { Wish }
import ./desk { Volume }
import ./rig { Change }
import ./mishap { Mishap }
import ./path { arrival }
import ./setups { working_rig }

fn round_for(wish: Wish, mishaps: List<Mishap> = []) -> Round {
  Round(
    Cue { asker: :drummer, words: "", wishes: [wish], mishaps, hint: "", moral: "" },
    working_rig(),
    Agreement(working_rig()),
  )
}

fn played(changes: [Change]) -> Round {
  var round = round_for(:more(Part(:voice, :drummer)))
  for change in changes { round.act(:change(change)) }
  round
}

test "more and less are measured from where the level is" {
  expect round_for(:more(Part(:voice, :drummer))).request.goals
    == [:level(Part(:voice, :drummer), -8, -4)]
  expect round_for(:less(Part(:keys, :singer))).request.goals
    == [:level(Part(:keys, :singer), -17, -13)]
  expect round_for(:less(Part(:drums, :singer))).request.goals
    == [:level(Part(:drums, :singer), -40, -40)]
}

test "a repair asks for just the levels that the mishap changed" {
  expect round_for(:as_it_was, mishaps: [:muted(:guitar)]).request.goals == [
    :repair(Part(:guitar, :audience), -11, -7),
    :repair(Part(:guitar, :singer), -14, -10),
    :repair(Part(:guitar, :keyboardist), -16, -12),
  ]
}

test "a repair that names all four listeners still holds each of them to 2 dB" {
  step = each(-3..=3)
  var round = round_for(:as_it_was, mishaps: [:muted(:voice)])
  round.act(:change(:mute(0, false)))
  nudges: List<Change> = [
    :fader(0, -4 + step),
    :send(0, :aux1, -6 + step),
    :send(0, :aux2, -10 + step),
    :send(0, :aux3, -12 + step),
    :send(2, :aux3, -11 + step),
  ]

  round.act(:change(each(nudges)))
  round.ask()
  expect (round.verdict == :accepted) == (-2 <= step <= 2)
}

test "touching the desk withdraws a verdict, unless nothing moves" {
  var round = played([:send(0, :aux3, -6)])
  round.ask()
  round.act(:change(:send(0, :aux3, -6)))
  expect round.verdict == :accepted
  round.act(:change(:mute(2, true)))
  expect round.verdict == :not_asked
}

test "small steps add up against the tolerance" {
  var round = played([:send(0, :aux3, -6), :fader(2, -6)])
  round.ask()
  round.act(:change(:fader(2, -4)))
  round.ask()
  expect round.verdict == :refused and round.first_verdict == :accepted
}

test "a sweep of one control is one move, and none if it ends where it began" {
  round = played([:send(0, :aux3, -11), :send(0, :aux3, -10), :send(0, :aux2, -9)])
  expect round.history.moves.map(move => move.act)
    == [:change(:send(0, :aux3, -10)), :change(:send(0, :aux2, -9))]

  expect played([:fader(0, -3), :fader(0, -4)]).history.moves.is_empty()
}

test "a howl stays on the record after it's turned down, or after Reset" {
  var round = played([:send(0, :aux1, 3), :send(0, :aux1, -6), :mute(0, true)])
  round.act(:reset)
  expect round.rig == working_rig() and round.has_caused(:feedback)
}

test "a howl that's cured and started again in one sweep stays on the record" {
  var round = round_for(:as_it_was, mishaps: [:master_moved(:singer, 10)])
  for volume in [0, 9, 0] { round.act(:change(:master_fader(:aux1, volume))) }

  // At +9 the voice howls, and the guitar rings.
  expect round.history.moves.map(move => move.brought_in.map(it => it.fault))
    == [[], [:feedback, :ringing], []]
}

test "a sweep through ringing is one move, and the one that cures a howl brings nothing in" {
  var cure = round_for(:as_it_was, mishaps: [:master_moved(:singer, 10)])
  for volume in reverse 0..10 { cure.act(:change(:master_fader(:aux1, volume))) }
  expect cure.history.moves.map(move => move.brought_in) == [[]]

  howl = played(List.filled_by(9, step => Change.send(0, :aux1, step - 5)))
  expect howl.history.moves.map(move => move.brought_in.map(it => it.fault))
    == [[:feedback, :change]]
}

test "a howl that a mishap began isn't blamed on the volunteer" {
  var round = round_for(:as_it_was, mishaps: [:master_moved(:singer, 10)])
  round.act(:change(:master_fader(:aux1, 9)))
  expect round.request.troubles(round.rig).any(trouble => trouble.fault == :feedback)
  expect not round.has_caused(:feedback)
}

test "nor is a mishap's fault when it comes back with Reset, or from behind a mute" {
  var howl = round_for(:as_it_was, mishaps: [:master_moved(:singer, 10)])
  howl.act(:change(:master_fader(:aux1, 0)))
  howl.act(:reset)
  var fuzz = round_for(:as_it_was, mishaps: [:gain_hidden(:keys, 19)])
  for change in [Change.mute(2, true), :gain(2, 30), :mute(2, false)] { fuzz.act(:change(change)) }
  expect (howl.has_caused(:feedback), fuzz.has_caused(:distortion)) == (false, false)
}

test "a howl that's cured and then started again is the volunteer's" {
  var round = round_for(:as_it_was, mishaps: [:master_moved(:singer, 10)])
  for volume in [0, 9, 0] { round.act(:change(:master_fader(:aux1, volume))) }
  expect round.has_caused(:feedback)
}

test "neither a mishap nor Reset bangs, though they move plugs and 48V" {
  var round = round_for(:as_it_was, mishaps: [:phantom_off(:guitar), :speaker_pulled(:drummer)])
  mending: List<Change> = [
    :mute(1, true), :phantom(1, true), :mute(1, false),
    :power(:drummer, false), :plug_speaker(:drummer, :aux3), :power(:drummer, true),
  ]

  for change in mending { round.act(:change(change)) }
  round.act(:reset)
  expect round.history.moves.size == 7 and not round.has_banged()
}

fn round_with_any_fault() -> Round {
  mishaps: List<List<Mishap>> = [
    [],
    [:master_moved(:singer, 10)],
    [:gain_hidden(:keys, 19)],
    [:gain_hidden(:guitar, -18)],
    [:master_moved(:keyboardist, 6), :turned_up(Part(:keys, :keyboardist), 16)],
  ]

  round_for(:as_it_was, mishaps: each(mishaps))
}

// Looks back from a trouble on the last of these rigs, to see who began it. A sound that was cut
// off says nothing either way.
fn is_volunteers(trouble: Trouble, request: Request, rigs: [Rig]) -> Bool {
  for rig in reverse rigs {
    is_clean = not request.has_trouble(rig, trouble)
    if rig == request.before { return is_clean }
    if is_clean and arrival(rig, trouble.part) is not none { return true }
  }

  panic("the rigs start from the request's")
}

test "the volunteer is blamed for just the faults that they began" (acts: List<Act>) {
  set_time_limit(2m)
  var round = round_with_any_fault(), theirs = Set<Fault>()
  var rigs: List<Rig> = [round.rig]
  for act in acts {
    round.act(act)
    rigs.push(round.rig)
    for trouble in round.request.troubles(round.rig) {
      if is_volunteers(trouble, round.request, rigs) { theirs.add(trouble.fault) }
    }

    for fault in Fault.all { expect round.has_caused(fault) == theirs.has(fault) }
  }
}

// In the record, a howl stands for the ring that leads up to it as well.
fn with_rings(troubles: [Trouble]) -> List<Trouble> {
  troubles
    + troubles.filter(it => it.fault == :feedback).map(it => Trouble { ..it, fault: :ringing })
}

test "the record ends at the rig, and has every trouble that was ever heard" (acts: List<Act>) {
  var round = played([]), heard = Set<Trouble>()
  for act in acts {
    round.act(act)
    for trouble in with_rings(round.request.troubles(round.rig)) { heard.add(trouble) }
  }

  expect round.history.rig_after(round.history.moves.size) == round.rig
  expect Set.of(with_rings(round.history.moves.flat_map(move => move.brought_in))) == heard
}

// There are few controls here, so that steps often join up into sweeps.
type Turn = singers_master(Volume) | keys_fader(Volume)

fn change_for(turn: Turn) -> Change {
  match turn {
    :singers_master(volume) => :master_fader(:aux1, volume)
    :keys_fader(volume) => :fader(2, volume)
  }
}

test "the record has a trouble as many times as it began" (turns: List<Turn>) {
  set_time_limit(2m)
  var round = round_with_any_fault(), begun = List<Trouble>()
  for turn in turns {
    earlier = with_rings(round.request.troubles(round.rig))
    round.act(:change(change_for(turn)))
    begun += with_rings(round.request.troubles(round.rig))
      .filter(trouble => not earlier.has(trouble))
  }

  var recorded = List<Trouble>()
  for index, move in round.history.moves {
    rang_already =
      round.request.troubles(round.history.rig_after(index)).filter(it => it.fault == :ringing)
    recorded += with_rings(move.brought_in).filter(it => not rang_already.has(it))
  }

  for trouble in begun + recorded {
    expect recorded.count(it => it == trouble) == begun.count(it => it == trouble)
  }
}

test "Undo takes back a whole sweep, a pushed-out plug or a Reset, and then does nothing" {
  var round = played([:send(0, :aux3, -11), :send(0, :aux3, -10), :plug_source(:drums, 1)])
  round.act(:reset)
  round.undo()
  expect round.rig == working_rig().after([:send(0, :aux3, -10), :plug_source(:drums, 1)])
  round.undo()
  expect round.rig == working_rig().changed(:send(0, :aux3, -10))
  round.undo()
  expect round.rig == working_rig() and round.history.moves.is_empty()
  round.ask()
  round.undo()
  expect round.rig == working_rig() and round.verdict == :refused
}

test "a sweep carries on once the slip that broke it is taken back" {
  var round = played([:send(0, :aux3, -6), :mute(2, true)])
  round.undo()
  round.act(:change(:send(0, :aux3, -5)))
  expect round.history.moves.map(move => move.act) == [:change(:send(0, :aux3, -5))]
}

test "an asking ends a sweep, even one that only becomes the last move with an Undo" {
  var round = played([:send(0, :aux3, -6), :mute(2, true)])
  round.ask()
  round.undo()
  round.act(:change(:send(0, :aux3, -5)))
  expect round.history.moves.map(move => move.act)
    == [:change(:send(0, :aux3, -6)), :change(:send(0, :aux3, -5))]
}

test "a mishap's fault is still the mishap's when its cure is taken back" {
  var howl = round_for(:as_it_was, mishaps: [:master_moved(:singer, 10)])
  howl.act(:change(:mute(3, true)))
  for volume in reverse 0..10 { howl.act(:change(:master_fader(:aux1, volume))) }
  howl.undo()
  howl.act(:change(:mute(3, false)))
  howl.act(:change(:master_fader(:aux1, 0)))
  howl.act(:reset)
  howl.undo()
  expect not howl.has_caused(:feedback) and howl.costly_slips.is_empty()

  var fuzz = round_for(:as_it_was, mishaps: [:gain_hidden(:keys, 19)])
  for change in [Change.mute(2, true), :gain(2, 16), :mute(2, false)] { fuzz.act(:change(change)) }
  for _ in 0..2 { fuzz.undo() }
  for change in [Change.fader(3, -9), :mute(2, false)] { fuzz.act(:change(change)) }
  expect fuzz.request.troubles(fuzz.rig).any(trouble => trouble.fault == :distortion)
  expect not fuzz.has_caused(:distortion)
}

test "a howl that's taken back is owned up to, even if its sweep ended where the mishap left it" {
  var round = round_for(:as_it_was, mishaps: [:master_moved(:singer, 10)])
  for volume in [0, 9, 10] { round.act(:change(:master_fader(:aux1, volume))) }
  round.undo()
  expect round.has_caused(:feedback)
  expect round.costly_slips.map(slip => slip.move.act) == [:change(:master_fader(:aux1, 10))]
}

// The turns often join up into sweeps, and the runs of Undo often reach the start.
type Press = act(Act) | turn(Turn) | undo | undo_twice | ask

test "Undo matches a model that forgets the rigs since the move began, but not their harm" (
  presses: List<Press>,
) {
  set_time_limit(3m)
  var round = round_with_any_fault(), theirs = Set<Fault>(), has_banged = false
  var rigs: List<Rig> = [round.rig], starts = List<Size>()
  for press in presses {
    act: Act? = match press {
      :act(it) => it
      :turn(turn) => Act.change(change_for(turn))
      :undo | :undo_twice => none
      :ask => {
        round.ask()
        continue
      }
    }

    if act is some(made) {
      if made is :change(change) and not bangs(round.rig, change).is_empty() { has_banged = true }
      round.act(made)
      if round.history.moves.size > starts.size { starts.push(rigs.size) }
      starts.truncate(round.history.moves.size)
      rigs.push(round.rig)
    } else {
      for _ in 0..if press is :undo { 1 } else { 2 } {
        round.undo()
        if starts.pop() is some(start) { rigs.truncate(start) }
      }
    }

    for trouble in round.request.troubles(round.rig) {
      if is_volunteers(trouble, round.request, rigs) { theirs.add(trouble.fault) }
    }

    expect round.rig == rigs.last() and round.history.moves.size == starts.size
    expect round.has_banged() == has_banged
    for fault in Fault.all { expect round.has_caused(fault) == theirs.has(fault) }
  }

  // With every move taken back, the slips are left to account for just the faults that cost a star.
  while not round.history.moves.is_empty() { round.undo() }
  expect round.rig == round.request.before
  owned_up = round.costly_slips.flat_map(slip => slip.heard).map(trouble => trouble.fault)
  for fault in Fault.all {
    expect owned_up.has(fault) == (fault is :feedback | :distortion and theirs.has(fault))
  }
}
