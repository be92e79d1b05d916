// The cables and sockets of the stage box, with inputs and outputs treated alike.
import ../rules/band { Listener, Source }
import ../rules/desk { Bus, Channel, channel_count }
import ../rules/rig { Change, Rig }

pub type Lead = source(Source) | speaker(Listener)
pub type Socket = input(Channel) | output(Bus)

pub fn all_leads() -> List<Lead> {
  Source.all.map(source => Lead.source(source))
    + Listener.all.map(listener => Lead.speaker(listener))
}

pub fn all_sockets() -> List<Socket> {
  List.filled_by(channel_count, channel => Socket.input(channel))
    + Bus.all.map(bus => Socket.output(bus))
}

pub fn Lead.socket(self, rig: Rig) -> Socket? {
  match self {
    :source(source) => :input(try rig.channel_of(source))
    :speaker(listener) => :output(try rig.bus_of(listener))
  }
}

pub fn Socket.lead(self, rig: Rig) -> Lead? {
  all_leads().first_where(lead => lead.socket(rig) == self)
}

// It's none if the plug doesn't fit that kind of socket.
pub fn Lead.plugged_into(self, socket: Socket) -> Change? {
  match (self, socket) {
    (:source(source), :input(channel)) => :plug_source(source, channel)
    (:speaker(listener), :output(bus)) => :plug_speaker(listener, bus)
    else => none
  }
}

pub fn Lead.unplugged(self) -> Change {
  match self {
    :source(source) => :plug_source(source, none)
    :speaker(listener) => :plug_speaker(listener, none)
  }
}

pub fn Lead.label(self) -> Text {
  match self {
    :source(source) => source.label
    :speaker(:audience) => "Hall"
    :speaker(listener) => listener.label
  }
}

pub fn Socket.label(self) -> Text {
  match self {
    :input(channel) => "{channel + 1}"
    :output(bus) => bus.label
  }
}
