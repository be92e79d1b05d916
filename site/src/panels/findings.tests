import ../lessons/mending
import ../rules/agreement { Agreement }
import ../rules/band { all_parts }
import ../rules/cue { Cue }
import ../rules/rig { Change }

test "in any repair, just the sounds that arrive out of range are told how far, and which way" (
  changes: List<Change>,
) {
  set_time_limit(2m)
  for cue in (mending.gremlins() + mending.feedback()).filter(it => it.wishes.has(:as_it_was)) {
    round = Round(cue, cue.fresh_rig, Agreement(cue.fresh_rig))
    for rig in [round.rig.after(changes), round.unharmed.after(changes)] {
      for part in all_parts() { expect_remark_on_level(round, rig, part) }
    }
  }
}

fn expect_remark_on_level(round: Round, rig: Rig, part: Part) {
  heard = arrival(rig, part) else return
  was = loudness(round.unharmed, part)
  said = findings(round, rig, part).filter(it => it.mark == :fault(:change))
  is_out = (max(heard.level, -40) - was).abs() > 2
  expect said.size == if is_out { 1 } else { 0 }
  if not is_out or not round.request.frees(part) { return }

  expect said[0].text.contains(
    if was == -40 {
      "silent before the mishap"
    } else if heard.level > was {
      " {heard.level - was} dB louder than before the mishap"
    } else {
      " {was - heard.level} dB quieter than before the mishap"
    }
  )

  // The stage is the one that would be blamed if there had been no mishap, and no repair to make.
  wishes = round.cue.wishes.filter(it => it is :goal(:good_input(_)))
  unasked = Round(Cue { ..round.cue, wishes, mishaps: [] }, round.unharmed, round.request.agreed)
  expect said[0].stage == blame_for(unasked, rig, Trouble { fault: :change, part })?.stage
}

test "a repair's remark passes the blame on too, from a gain that's right or a fader that's gone" {
  // The guitar's fader can't go up far enough to hide its low gain, so the hall is under repair.
  cue = mending.fuzz_and_hiss()[1]
  loud = cue.fresh_rig.after([:gain(1, 30), :fader(1, 0)])
  hissing = Round(cue, loud, Agreement(loud))
  expect said_of_guitar(hissing, loud.changed(:gain(1, 34)), :audience)
    == ["Unwanted change at Fader. It’s 4 dB louder than before the mishap, from the Fader on."]

  on_post = cue.fresh_rig.changed(:post_fader(:aux1, true))
  dead = Round(mending.lost_signals()[2], on_post, Agreement(on_post))
  expect said_of_guitar(dead, cue.fresh_rig, :singer) == [
    "Unwanted change at Send. It’s 9 dB louder than before the mishap, from the Send on. Post was switched off.",
  ]
}

test "below silence, a repair's remark counts every decibel, and another's stops at -40" {
  (keys_lost, drums_lost) = (mending.lost_signals()[0], mending.lost_signals()[1])
  agreed = Agreement(keys_lost.fresh_rig.changed(:fader(3, -37)))
  left = keys_lost.fresh_rig.changed(:fader(3, -39))
  (cue, drop) = each((keys_lost, 3), (drums_lost, 7))
  said = findings(Round(cue, left, agreed), left.changed(:gain(3, 21)), Part(:drums, :audience))
  expect said.map(it => it.text) == ["It’s {drop} dB quieter than the −37 dB that was agreed."]
}

fn said_of_guitar(round: Round, rig: Rig, listener: Listener) -> List<Text> {
  findings(round, rig, Part(:guitar, listener)).map(it => "{it.title()}. {it.text}")
}

test "a remark recalls the agreed level just when that's the only limit that's broken" {
  // The drums in the hall are agreed at -10. One cue leaves them alone, and the other loses them.
  cue = each(mending.lost_signals()[..2])
  (left, now) = (each(-12..=-8), each(-16..=-4))
  round = Round(cue, cue.fresh_rig.changed(:fader(3, left)), Agreement(cue.fresh_rig))
  said = findings(round, cue.fresh_rig.changed(:fader(3, now)), Part(:drums, :audience))
  (has_moved, has_drifted) = ((now - left).abs() > 2, (now + 10).abs() > 2)
  expect said.size == if has_moved or has_drifted { 1 } else { 0 }
  expect said.all(
    it => it.stage == :fader and it.text.contains("−10 dB that was agreed") != has_moved
  )
}
