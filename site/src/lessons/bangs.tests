// Which orders of a repair bang, and which don't.
import ../rules/band { Listener }
import ../rules/rig { Change }
import ../rules/setups { working_rig }
import ../testing/answers { set_strip, wedges_swapped_back }
import ./lesson { Lesson }

// Who got each bang, when these changes are made as a lesson's request begins.
fn bangs_at(lesson: Lesson, number: Int, changes: List<Change>) -> List<List<Listener>> {
  var session = lesson.start(0)
  for _ in 1..number { session.move_on() }
  for change in changes { session.act(:change(change)) }
  session.rounds()
    .flat_map(it => it.history.moves)
    .map(it => it.banged)
    .filter(it => not it.is_empty())
}

test "the voice moves off its broken line quietly only while the spare channel is closed" {
  move: List<Change> = [:plug_source(:voice, 4)]
  settings = set_strip(4, working_rig().strips[0])
  everyone: List<Listener> = Listener.all
  expect bangs_at(:lost_signals, 5, move + settings) == []
  expect bangs_at(:lost_signals, 5, settings + move) == [everyone]
  expect bangs_at(:lost_signals, 5, [:phantom(0, true)]) == [everyone]
}

test "swapping the wedges back bangs in each that's on, even with their outputs muted" {
  move = Change.plug_speaker(:singer, :aux1)
  expect bangs_at(:feedback, 4, [:power(:singer, false), move]) == [[:drummer]]
  expect bangs_at(:feedback, 4, [:master_mute(:aux1, true), :master_mute(:aux3, true), move])
    == [[:singer, :drummer]]
  expect bangs_at(:feedback, 4, wedges_swapped_back) == []
}
