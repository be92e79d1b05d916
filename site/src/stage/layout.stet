// Where things stand in the picture of the stage.
import ../rules/band { Listener }
import ./leads { Lead, Socket, all_sockets }

pub const width = 700.0
pub const height = 410.0

const socket_row = 364.0

// A plug that's let go this near a socket goes into it.
const socket_reach = 30.0

pub data Point { x: F64, y: F64 }

pub table speaker_place(listener: Listener) -> Point {
  :audience    => Point { x: 660.0, y: 112.0 }
  :singer      => Point { x: 352.0, y: 268.0 }
  :keyboardist => Point { x: 178.0, y: 268.0 }
  :drummer     => Point { x: 556.0, y: 268.0 }
}

// Where a cable starts, and has its tag.
pub table lead_place(lead: Lead) -> Point {
  :source(:voice)     => Point { x: 284.0, y: 238.0 }
  :source(:guitar)    => Point { x: 408.0, y: 238.0 }
  :source(:keys)      => Point { x: 104.0, y: 238.0 }
  :source(:drums)     => Point { x: 498.0, y: 238.0 }
  :speaker(:audience) => Point { x: 640.0, y: 238.0 }
  :speaker(listener)  => Point { x: speaker_place(listener).x, y: 298.0 }
}

pub table socket_place(socket: Socket) -> Point {
  :input(channel) => Point { x: 94.0 + F64(channel) * 60.0, y: socket_row }
  :output(:aux1)  => Point { x: 426.0, y: socket_row }
  :output(:aux2)  => Point { x: 486.0, y: socket_row }
  :output(:aux3)  => Point { x: 546.0, y: socket_row }
  :output(:main)  => Point { x: 606.0, y: socket_row }
}

pub fn Point.distance_to(self, other: Point) -> F64 { (@x - other.x).hypot(@y - other.y) }

pub fn socket_near(point: Point) -> Socket? {
  all_sockets().first_where(socket => socket_place(socket).distance_to(point) <= socket_reach)
}
