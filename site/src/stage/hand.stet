// The cable in the volunteer's hand. It can be carried to a socket by two clicks, or by one drag.
import ../practice
import ./layout { Point, socket_near }
import ./leads { Lead, Socket }

// A press that moves less than this many pixels is a click.
const drag_threshold = 8.0

data Press { lead: Lead, start: Point, is_on_plug: Bool }

// A cable stays plugged in while it's held, so that putting it down again changes nothing.
pub var held: Lead? = none

// Where the pointer is in the picture, while it's over the stage.
pub var pointer: Point? = none

var press: Press? = none

// This outlasts its drag, since the browser follows a drag with a click that has to be ignored.
var has_dragged = false

pub fn put_down() {
  @held = none
  @press = none
}

pub fn unplug() {
  if @held is some(lead) { practice.make(lead.unplugged()) }
  put_down()
}

fn plug_into(socket: Socket) {
  change = @held?.plugged_into(socket) else return
  practice.make(change)
  put_down()
}

fn ends_a_drag(click: PointerEvent) -> Bool { @has_dragged and click.click_count > 0 }

pub fn click_lead(lead: Lead, event: PointerEvent) {
  if ends_a_drag(event) { return }
  @held = if @held == lead { none } else { lead }
}

pub fn click_socket(socket: Socket, occupant: Lead?, event: PointerEvent) {
  if ends_a_drag(event) { return }
  if @held is none { @held = occupant } else { plug_into(socket) }
}

fn on_screen(event: PointerEvent) -> Point { Point { x: event.client_x, y: event.client_y } }

pub fn press_on(lead: Lead?, event: PointerEvent, is_on_plug: Bool = false) {
  @has_dragged = false
  if event.button != 0 { return }
  @press = lead.map(pressed => Press { lead: pressed, start: on_screen(event), is_on_plug })
}

// The event has to be the stage's own, since its position is measured from there.
pub fn move(event: PointerEvent) {
  scale = layout.width / event.width
  @pointer = Point { x: event.x * scale, y: event.y * scale }
  if @press is some(press) and press.start.distance_to(on_screen(event)) > drag_threshold {
    @held = press.lead
    @has_dragged = true
  }
}

pub fn leave() { @pointer = none }

pub fn release() {
  ended = @press.take() else return
  if not @has_dragged { return }
  if @pointer is some(point) and socket_near(point) is some(socket) {
    plug_into(socket)
  } else if ended.is_on_plug {
    unplug()
  }

  put_down()
}
