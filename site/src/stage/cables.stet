// The drawing of the stage box, and of the cables that run to it.
import ../rules/rig { Rig }
import ./hand
import ./layout { Point, lead_place, socket_place }
import ./leads { Lead, all_leads, all_sockets }

pub fn color_class(lead: Lead, rig: Rig) -> HtmlName {
  match lead {
    :source(source) => "source-{source.name}"
    :speaker(listener) => "bus-{rig.bus_of(listener)?.name else "none"}"
  }
}

pub view StageBox() {
  <path class="multicore" d="M 660 372 q 30 0 44 30"/>
  <rect class="box" x="30" y="342" width="640" height="60" rx="8"/>
  <text class="print" x="52" y="368">"IN"</text>
  <text class="print" x="386" y="368">"OUT"</text>
  for index, socket in all_sockets() key index {
    place = socket_place(socket)
    <g transform="translate({place.x} {place.y})">
      <circle class="rim" r="14"/>
      <path class="pins" d="M -5 -2 v 0 M 5 -2 v 0 M 0 6 v 0"/>
      <text class="socket-name" y="31">{socket.label()}</text>
    </g>
  }
}

pub view Cables(rig: Rig) {
  for index, lead in all_leads() key index {
    if lead.socket(rig) is some(socket) {
      <g class={color_class(lead, rig)} class.is-moving={hand.held == lead}>
        <Cable from={lead_place(lead)} to={socket_place(socket)}/>
      </g>
    }
  }
  if hand.held is some(lead) and hand.pointer is some(pointer) {
    <g class={color_class(lead, rig)}><Cable from={lead_place(lead)} to={pointer}/></g>
  }
}

view Cable(from: Point, to: Point) {
  live curve = "M {from.x} {from.y} C {from.x} {to.y + 10.0} {to.x} {to.y - 62.0} {to.x} {to.y}"

  <path class="cable-edge" d={@curve}/>
  <path class="cable" d={@curve}/>
  <circle class="plug" cx={to.x} cy={to.y} r="8"/>
}
