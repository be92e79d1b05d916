// Where things stand in the picture of the stage.
import ../rules/band { Listener }

pub const width = 700.0
pub const height = 410.0

pub data Point { x: F64, y: F64 }

pub table speaker_place(listener: Listener) -> Point {
  :audience    => Point { x: 660.0, y: 112.0 }
  :singer      => Point { x: 352.0, y: 268.0 }
  :keyboardist => Point { x: 178.0, y: 268.0 }
  :drummer     => Point { x: 556.0, y: 268.0 }
}
