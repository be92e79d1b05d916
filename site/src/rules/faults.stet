// Feedback, distortion and hiss: when each is there, and the stage at which it comes in.
import ./band { Listener, Part, Source }
import ./path { Stage, arrival, probe }
import ./rig { Rig }
import ./signal { inaudible }

// A speaker rings, as a warning, when it's within this many decibels of feeding back.
pub const ringing_margin = 3

// With a source this loud in a speaker, its microphone picks up as much of the speaker as of the
// musician. The nearer the two are, the less it takes. The keys have no microphone.
pub table feedback_point(source: Source, listener: Listener) -> Int? {
  :keys             | _         => none
  :guitar           | :singer   => 0
  :voice            | :singer   => 3
  :drums            | :drummer  => 7
  :voice or :guitar | :audience => 8
  _                 | _         => 14
}

// How much more gain the loop from a microphone to a speaker can take. Clipping limits a howl and
// doesn't prevent it, so what was clipped off still counts.
pub fn gain_before_feedback(rig: Rig, part: Part) -> Int? {
  heard = try arrival(rig, part)
  point = try feedback_point(part.source, part.listener)
  point - (heard.level + heard.distortion)
}

pub fn feeds_back(rig: Rig, part: Part) -> Bool {
  claim never panics

  gain_before_feedback(rig, part) is some(spare) and spare <= 0
}

pub fn rings(rig: Rig, part: Part) -> Bool {
  claim never panics

  gain_before_feedback(rig, part) is some(spare) and 0 < spare <= ringing_margin
}

// Distortion counts however quiet it has been made.
pub fn distorts(rig: Rig, part: Part) -> Bool {
  claim never panics

  arrival(rig, part) is some(heard) and heard.is_distorted()
}

pub fn hisses(rig: Rig, part: Part) -> Bool {
  claim never panics

  heard = arrival(rig, part) else return false
  heard.is_noisy() and min(heard.level, heard.hiss) > inaudible
}

pub fn distortion_stage(rig: Rig, part: Part) -> Stage? {
  Stage.all.first_where(stage => probe(rig, part, stage)?.is_distorted() == true)
}

pub fn hiss_stage(rig: Rig, part: Part) -> Stage? {
  Stage.all.first_where(stage => probe(rig, part, stage)?.is_noisy() == true)
}
