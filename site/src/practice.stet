// The lesson that's open, and how far the volunteer has got with it.
import router
import widgets/dialog
import ./lessons/lesson { Lesson }
import ./progress
import ./rules/bangs { bangs }
import ./rules/rig { Change }
import ./sound/headphones

pub var lesson = progress.first_unfinished()

// Each lesson keeps its place while another is open.
var sessions = Lesson.all.map(each_lesson => each_lesson.start(new_seed()))

// A lesson that's over always shows its debrief. This shows it partway through.
pub var is_reviewing = false

pub live session = @sessions[Int(@lesson)]

// It's none while a debrief is showing.
pub live round_at_desk = if @is_reviewing { none } else { @session.current }

// The browser keeps only the stars.
task guard_lessons_under_way {
  run while @sessions.any(it => it.is_under_way())

  await router.ask_before_leaving("Leave, and lose your place in the lesson?")
}

fn new_seed() -> u32 { u32(Random.below(1_000_000)) }

pub fn open(chosen: Lesson) {
  @lesson = chosen
  @is_reviewing = false
}

pub action start_lesson_again() {
  skip if running

  if @session.is_under_way() {
    detail = "Your place in it will be lost, and so will its debrief."
    if not await dialog.confirm("Start this lesson again?", detail: detail, accept: "Start again") {
      return
    }
  }

  @sessions[Int(@lesson)] = @lesson.start(new_seed())
  @is_reviewing = false
}

pub fn show_debrief(is_shown: Bool) { @is_reviewing = is_shown }

pub fn make(change: Change) {
  if @session.current is some(round) { headphones.play_bang(bangs(round.rig, change)) }
  @sessions[Int(@lesson)].act(:change(change))
}

pub fn undo() { @sessions[Int(@lesson)].undo() }
pub fn reset() { @sessions[Int(@lesson)].act(:reset) }
pub fn move_on() { @sessions[Int(@lesson)].move_on() }

// The stars are earned when the last request is accepted.
pub fn ask() {
  @sessions[Int(@lesson)].ask()
  stars = @session.star_count()
  if stars > 0 and @lesson.has_stars { progress.record(@lesson, stars) }
}
