// Every request is fair as it's written.
import ../rules/agreement { Agreement }
import ../rules/band { all_parts }
import ../testing/answers { every_cue }

test "every request is fair on the rig that it was written for" {
  cue = each(every_cue())
  expect cue.is_fair_afresh()
}

test "every request with a mishap says what's wrong, and that wasn't wrong before" {
  cue = each(every_cue())
  expect cue.symptoms.is_empty() == cue.mishaps.is_empty()
  expect not cue.symptoms.any(symptom => symptom.shows(cue.fresh_rig, cue.fresh_rig))
}

// The claims lift the tolerance from whatever a wish mentions, whoever's mix that's in.
test "only a repair or packing away lifts the tolerance from anyone's mix but the asker's" {
  cue = each(
    every_cue().filter(it => not it.wishes.any(wish => wish is :as_it_was | :goal(:packed(_))))
  )
  request = cue.request(cue.fresh_rig, Agreement(cue.fresh_rig))
  expect all_parts().all(it => it.listener == cue.asker or not request.frees(it))
}
