// How a cable is carried to a socket, by two clicks or by one drag, and by one finger at a time.
import ../rules/rig { Change }
import ./layout { Point, socket_near }
import ./leads { Lead, Socket }

// A press that moves less than this many pixels is a click.
const drag_threshold = 8.0

pub data Press { lead: Lead, start: Point, is_on_plug: Bool }

// What a finger or a mouse does on the stage.
pub type Motion =
  // It's none on an empty socket.
  | press(Press?)
  | press_other_button
  | press_scenery
  | move(on_screen: Point, in_picture: Point)
  | leave
  | lift
  | cancel

// What's clicked, which the keyboard can do too.
pub type Target = tag(Lead) | socket(Socket, occupant: Lead?) | unplug_button | cancel_button

// The browser follows a drag with a click, which is ignored while the phase is `dropped`.
type Phase = resting | pressing(Press) | dragging(Press) | dropped

pub type Gesture {
  // A cable stays plugged in while it's held, so that putting it down again changes nothing.
  pub readonly held: Lead? = none,
  // Where the pointer is in the picture, while it's over the stage.
  pub readonly pointer: Point? = none,
  // The pointers that are down on a plug or a tag, in the order that they landed.
  fingers: List<Int> = [],
  phase: Phase = :resting,
}

pub fn Gesture.new() -> Gesture { Gesture {} }

// The first finger on a plug or a tag has the stage to itself, until it lifts.
pub fn Gesture.follow(edit self, finger: Int, motion: Motion) -> Change? {
  if motion is :press(some(_)) { @fingers.push(finger) }
  is_shut_out = @fingers.first() is some(first) and first != finger
  if motion is :lift | :cancel { @fingers.retain(it => it != finger) }
  if is_shut_out { none } else { @advance(motion) }
}

// A click comes after its own finger has lifted, so any that's still down is another's.
pub fn Gesture.click(edit self, target: Target, is_by_keyboard: Bool) -> Change? {
  ends_a_drag = target is :tag(_) | :socket(_, _) and @phase is :dragging(_) | :dropped
  if not is_by_keyboard and (ends_a_drag or not @fingers.is_empty()) { return none }

  match target {
    :tag(lead) => @held = if @held == lead { none } else { lead }
    :socket(_, occupant) if @held is none => @held = occupant
    :socket(socket, _) => return @finish(try @held?.plugged_into(socket))
    :unplug_button => return @finish(@held?.unplugged())
    :cancel_button => @put_down()
  }

  none
}

pub fn Gesture.put_down(edit self) {
  @held = none
  @phase = if @phase is :dragging(_) | :dropped { :dropped } else { :resting }
}

// A finger that was on the stage when that went away is never heard to lift.
pub fn Gesture.start_afresh(edit self) {
  @fingers = []
  @put_down()
}

fn Gesture.advance(edit self, motion: Motion) -> Change? {
  press = match @phase {
    :pressing(it) | :dragging(it) => some(it)
    :resting | :dropped => none
  }

  match motion {
    :press(fresh) => @phase = before_a_drag(fresh)
    :press_other_button => @phase = before_a_drag(press)
    :move(on_screen, in_picture) => {
      @pointer = in_picture
      if press is some(it) and it.start.distance_to(on_screen) > drag_threshold {
        @held = it.lead
        @phase = :dragging(it)
      }
    }
    :leave => @pointer = none
    :lift if @phase is :dragging(it) => return @finish(@change_on_drop(it))
    :lift => if press is not none { @phase = :resting }
    :press_scenery | :cancel => @put_down()
  }

  none
}

fn before_a_drag(press: Press?) -> Phase {
  if press is some(it) { :pressing(it) } else { :resting }
}

// Away from any socket, a cable that was dragged by its plug comes out.
fn Gesture.change_on_drop(self, press: Press) -> Change? {
  lead = try @held
  if @pointer is some(point) and socket_near(point) is some(socket) {
    return lead.plugged_into(socket)
  }

  if press.is_on_plug { lead.unplugged() } else { none }
}

// Empties the hand, and gives back the change that's to be made.
fn Gesture.finish(edit self, change: Change?) -> Change? {
  @put_down()
  change
}
