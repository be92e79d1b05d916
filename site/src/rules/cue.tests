fn cue_for(wish: Wish) -> Cue {
  Cue { asker: :singer, words: "", wishes: [wish], hint: "", moral: "" }
}

test "a request isn't fair if it's met already, or if it would ring before it was met" {
  low = each(-6..=4)
  cue = cue_for(:goal(:level(Part(:voice, :singer), low, low)))
  expect cue.is_fair_afresh() == (-6 < low < 0)
}

test "a request isn't fair unless all that it complains of is there" {
  repair = Cue { ..cue_for(:as_it_was), mishaps: [:muted(:keys)] }
  lost = Symptom.lost(Part(:keys, :singer), :muted)
  expect Cue { ..repair, symptoms: [lost] }.is_fair_afresh()
  expect not Cue { ..repair, symptoms: [lost, :howling(Part(:voice, :singer))] }.is_fair_afresh()
}
