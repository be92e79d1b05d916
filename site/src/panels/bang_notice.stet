// Tells of a bang in a toast, which is in view wherever the page has been scrolled to.
import widgets/toasts
import ../rules/round { Round }
import ./bang_words { describe_bang }

// The toast goes when its task is stopped, so it never outlasts its move, and two never pile up.
pub view BangNotice(round: Round) {
  task announce {
    run while not round.just_banged.is_empty()
    restart on round.moves.size

    earlier = round.moves.size - 1
    :change(change) = round.moves[earlier].act else panic("Reset never bangs")
    words = describe_bang(round.rig_after(earlier), change)
    _ = await toasts.show_with_button(words, "OK", kind: :error)
  }
}
