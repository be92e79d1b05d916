// The signal that's being followed, from one source to one listener.
import ./rules/band { Part }

pub var part = Part(:voice, :audience)

pub fn follow(chosen: Part) { @part = chosen }
