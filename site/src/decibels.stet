// How levels are written.
import ./rules/desk { off }

pub fn signed(decibels: Int) -> Text {
  if decibels > 0 { "+{decibels}" } else if decibels < 0 { "−{-decibels}" } else { "0" }
}

// The position of a fader or a send.
pub fn setting(volume: Int) -> Text {
  if volume == off { "off" } else { signed(volume) }
}

expect [-40, -39, 0, 3].map(volume => setting(volume)) == ["off", "−39", "0", "+3"]
