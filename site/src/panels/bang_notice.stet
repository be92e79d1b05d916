// Tells of a bang in a toast, which is in view wherever the page has been scrolled to.
import page
import widgets/toasts
import ../rules/round { Round }
import ./bang_words { describe_bang }

// The toast goes when its task is stopped, so it never outlasts its move, and two never pile up.
pub view BangNotice(round: Round) {
  // A bang that's there when the desk comes back into view has been announced already.
  var has_just_appeared = true
  var is_under_tip = false

  task announce {
    restart on round.history.moves.size

    if replace(edit @has_just_appeared, false) or round.just_banged.is_empty() { return }
    move = round.history.moves.last() else panic("a bang is a move")
    :change(change) = move.act else panic("Reset never bangs")
    words = describe_bang(move.before, change)
    _ = await toasts.show_with_button(words, "OK", kind: :error)
  }

  // The browser draws the later of two popovers on top, so a tip that would cover this is hidden.
  task watch_for_tips {
    run while announce.running

    loop {
      _ = await Window.next_frame()
      @is_under_tip = page.rect(".tip") is some(tip)
        and page.rect(".toast") is some(toast)
        and tip.overlaps(toast)
    }
  }

  // Nobody sees this. style.css looks for it, and hides the tip, which is drawn outside this view.
  if announce.running and @is_under_tip { <i class="notice-under-tip" hidden></i> }
}
