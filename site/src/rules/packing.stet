// The three jobs of packing away.
import ./band { Listener, Source }
import ./desk { Channel, channel_count }
import ./rig { Change, Rig }

// They're in a safe order.
pub table Job  | label: Str {
  speakers_off | "All four speakers off"
  cables_out   | "All eight cables out"
  phantom_off  | "48V off on all five channels"
}

pub spec fn is_packed(job: Job, rig: Rig) -> Bool {
  match job {
    :speakers_off => every listener: Listener { not rig.is_powered(listener) }
    :cables_out => (every source: Source { rig.channel_of(source) is none })
      and (every listener: Listener { rig.bus_of(listener) is none })
    :phantom_off => every channel: Channel { not rig.strips[channel].has_phantom }
  }
}

pub fn Job.is_done(self, rig: Rig) -> Bool {
  claim never panics
  claim result == is_packed(self, rig)

  match self {
    :speakers_off => not Listener.all.any(listener => rig.is_powered(listener))
    :cables_out => Source.all.all(source => rig.channel_of(source) is none)
      and Listener.all.all(listener => rig.bus_of(listener) is none)
    :phantom_off => not rig.strips.any(strip => strip.has_phantom)
  }
}

// The changes that do it, on any rig.
pub fn Job.changes(self) -> List<Change> {
  match self {
    :speakers_off => Listener.all.map(listener => Change.power(listener, false))
    :cables_out => Source.all.map(source => Change.plug_source(source, none))
      + Listener.all.map(listener => Change.plug_speaker(listener, none))
    :phantom_off => List.filled_by(channel_count, channel => Change.phantom(channel, false))
  }
}

test "a job is done just when none of its changes is left to make" (
  earlier: List<Change>,
  job: Job,
) {
  rig = Rig {}.after(earlier)
  expect job.is_done(rig) == job.changes().all(change => rig.changed(change) == rig)
  expect job.is_done(rig.after(job.changes()))
}
