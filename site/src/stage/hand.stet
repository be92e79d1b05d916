// The cable in the volunteer's hand. It can be carried to a socket by two clicks, or by one drag.
import ../practice
import ./layout { Point, socket_near }
import ./leads { Lead, Socket }

// A press that moves less than this many pixels is a click.
const drag_threshold = 8.0

data Press { lead: Lead, start: Point, is_on_plug: Bool }

// A cable stays plugged in while it's held, so that putting it down again changes nothing.
pub var held: Lead? = none

// Where the pointer is in the picture, while it's over the stage.
pub var pointer: Point? = none

// The pointers that are down on a plug or a tag, in the order that they landed. The first has the
// stage to itself, so any press is its own.
var fingers = List<Int>()
var press: Press? = none

// This outlasts its drag, since the browser follows a drag with a click that has to be ignored.
var has_dragged = false

pub fn put_down() {
  @held = none
  @press = none
}

// A finger that was on the stage when that went away is never heard to lift.
pub fn start_afresh() {
  @fingers = []
  put_down()
}

fn is_shut_out(event: PointerEvent) -> Bool {
  @fingers.first() is some(first) and first != event.id
}

// A click comes after its own finger has lifted, and one from the keyboard has a count of 0.
fn is_click_shut_out(click: PointerEvent) -> Bool {
  click.click_count > 0 and not @fingers.is_empty()
}

fn unplug() {
  if @held is some(lead) { practice.make(lead.unplugged()) }
  put_down()
}

fn plug_into(socket: Socket) {
  change = @held?.plugged_into(socket) else return
  practice.make(change)
  put_down()
}

fn ends_a_drag(click: PointerEvent) -> Bool { @has_dragged and click.click_count > 0 }

pub fn click_lead(lead: Lead, event: PointerEvent) {
  if ends_a_drag(event) or is_click_shut_out(event) { return }
  @held = if @held == lead { none } else { lead }
}

pub fn click_socket(socket: Socket, occupant: Lead?, event: PointerEvent) {
  if ends_a_drag(event) or is_click_shut_out(event) { return }
  if @held is none { @held = occupant } else { plug_into(socket) }
}

pub fn click_unplug(event: PointerEvent) {
  if not is_click_shut_out(event) { unplug() }
}

pub fn click_cancel(event: PointerEvent) {
  if not is_click_shut_out(event) { put_down() }
}

fn on_screen(event: PointerEvent) -> Point { Point { x: event.client_x, y: event.client_y } }

pub fn press_on(lead: Lead?, event: PointerEvent, is_on_plug: Bool = false) {
  if event.button == 0 and lead is not none { @fingers.push(event.id) }
  if is_shut_out(event) { return }
  @has_dragged = false
  if event.button != 0 { return }
  @press = lead.map(pressed => Press { lead: pressed, start: on_screen(event), is_on_plug })
}

pub fn press_on_scenery(event: PointerEvent) {
  if not is_shut_out(event) { put_down() }
}

// The event has to be the stage's own, since its position is measured from there.
pub fn move(event: PointerEvent) {
  if is_shut_out(event) { return }
  scale = layout.width / event.width
  @pointer = Point { x: event.x * scale, y: event.y * scale }
  if @press is some(press) and press.start.distance_to(on_screen(event)) > drag_threshold {
    @held = press.lead
    @has_dragged = true
  }
}

pub fn leave(event: PointerEvent) {
  if not is_shut_out(event) { @pointer = none }
}

pub fn cancel(event: PointerEvent) {
  if not is_shut_out(event) { put_down() }
  @fingers.retain(id => id != event.id)
}

pub fn release(event: PointerEvent) {
  if not is_shut_out(event) { end_press() }
  @fingers.retain(id => id != event.id)
}

fn end_press() {
  ended = @press.take() else return
  if not @has_dragged { return }
  if @pointer is some(point) and socket_near(point) is some(socket) {
    plug_into(socket)
  } else if ended.is_on_plug {
    unplug()
  }

  put_down()
}
