// Who makes the sound, and who listens to it.

// `level` is the peak that a source puts on its cable, in decibels on the scale of the desk's
// meters. The guitar has a condenser microphone, which is dead without 48 volts from the desk.
pub table Source | label: Str | level: Int | needs_phantom: Bool {
  voice          | "Voice"    | -40        | false
  guitar         | "Guitar"   | -34        | true
  keys           | "Keys"     | -16        | false
  drums          | "Drums"    | -26        | false
}

// Each listener hears one speaker. A wedge is a performer's floor speaker.
pub table Listener | label: Str | speaker: Str {
  audience         | "Audience" | "the hall speakers"
  singer           | "Mara"     | "Mara’s wedge"
  keyboardist      | "Theo"     | "Theo’s wedge"
  drummer          | "Dev"      | "Dev’s wedge"
}

// One source in one listener's mix.
pub data Part { source: Source, listener: Listener }

pub fn Part.new(source: Source, listener: Listener) -> Part { Part { source, listener } }

pub fn Listener.parts(self) -> List<Part> { Source.all.map(source => Part(source, self)) }

pub fn all_parts() -> List<Part> {
  claim every part: Part { result.has(part) }

  Listener.all.flat_map(listener => listener.parts())
}
