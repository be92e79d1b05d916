// The cable in the volunteer's hand. This passes the stage's events on to the gesture.
import ../practice
import ./gesture { Gesture, Motion, Press, Target }
import ./layout { Point }
import ./leads { Lead }

var under_way = Gesture()

pub live held = @under_way.held
pub live pointer = @under_way.pointer

pub fn put_down() { @under_way.put_down() }
pub fn start_afresh() { @under_way.start_afresh() }

pub fn follow(motion: Motion, event: PointerEvent) {
  if @under_way.follow(event.id, motion) is some(change) { practice.make(change) }
}

// A click from the keyboard has a count of 0.
pub fn click(target: Target, event: PointerEvent) {
  if @under_way.click(target, event.click_count == 0) is some(change) { practice.make(change) }
}

pub fn press_on(lead: Lead?, event: PointerEvent, is_on_plug: Bool = false) {
  press = lead.map(pressed => Press { lead: pressed, start: on_screen(event), is_on_plug })
  follow(if event.button == 0 { :press(press) } else { :press_other_button }, event)
}

// The event has to be the stage's own, since its position is measured from there.
pub fn move(event: PointerEvent) {
  scale = layout.width / event.width
  follow(:move(on_screen(event), Point { x: event.x * scale, y: event.y * scale }), event)
}

fn on_screen(event: PointerEvent) -> Point { Point { x: event.client_x, y: event.client_y } }
