// The drill of gremlins, which is the one lesson that's different each time.
import ../rules/band { Listener, Source }
import ../rules/desk { Bus, Channel }
import ../rules/rig { Change }
import ../testing/answers { meet, set_strip }

// Sets everything as the working rig has it, with the spare channel in place of a broken line.
fn rebuild(broken_line: Channel?) -> List<Change> {
  inputs = Source.all.flat_map(source => {
    channel: Channel = if broken_line == Int(source) { 4 } else { Int(source) }
    set_strip(channel, working_rig().strips[Int(source)]) + [:plug_source(source, channel)]
  })

  var outputs = List<Change>()
  for index, listener in Listener.all {
    bus = Bus.all[index]
    outputs += [:master_fader(bus, 0), :master_mute(bus, false)]
    outputs += [:plug_speaker(listener, bus), :power(listener, true)]
  }

  inputs + outputs
}

test "in any drill, each of five different gremlins does harm that can be mended" (seed: u32) {
  var session = Lesson.gremlins.start(seed)
  while copy session.current is some(round) {
    expect not round.request.is_met(round.rig)
    meet(edit session, rebuild(round.rig.broken_line))
  }

  expect session.met_count() == 5
  expect Set.of(session.finished.map(round => "{round.cue.words}")).size == 5
}

test "drills differ" { expect drill(1) != drill(2) }
