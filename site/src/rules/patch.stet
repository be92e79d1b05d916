// Which socket each of four cables is plugged into.

pub const cable_count = 4

pub type Cable = Int where 0 <= it < cable_count

// A socket never holds two plugs.
pub type Patch<Socket: Equal + Copy> { sockets: [Socket?; cable_count] }
  claim every a in 0..cable_count {
    every b in 0..cable_count { a == b or @sockets[a] is none or @sockets[a] != @sockets[b] }
  }

pub fn Patch.new<Socket: Equal + Copy>() -> Patch<Socket> { Patch { sockets: [none; cable_count] } }

pub fn Patch.socket_of(self, cable: Cable) -> Socket? { @sockets[cable] }

// Moves a cable to a socket, or unplugs it. Whatever was in that socket is pulled out.
pub fn Patch.plug(edit self, cable: Cable, socket: Socket?) {
  from socket

  claim identical(@socket_of(cable), socket)
  claim every other: Cable {
    if other != cable and (old self).socket_of(other) != socket {
      identical(@socket_of(other), (old self).socket_of(other))
    }
  }

  claim every other: Cable {
    if other != cable and (old self).socket_of(other) == socket { @socket_of(other) is none }
  }

  if @sockets.find(socket) is some(other) { @sockets[other] = none }
  @sockets[cable] = socket
}
