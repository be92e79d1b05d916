// The signal that's being followed, from one source to one listener.
import ./rules/band { Listener, Source }

pub var source = Source.voice
pub var listener = Listener.audience

pub fn follow(from: Source, to: Listener) {
  @source = from
  @listener = to
}
