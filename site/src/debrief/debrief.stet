// How a lesson went, with a review of each of its requests.
import icons { Icon }
import widgets/tabs
import ../practice
import ../rules/session { Session, Star }
import ./review { Review }

pub view Debrief(session: Session) {
  live rounds = session.rounds()
  var chosen = first_worth_a_look(session)

  <div class="debrief">
    <Summary session={session}/>
    <tabs.Tabs
      id="requests"
      aria-label="Requests"
      items={List.filled_by(@rounds.size, index => index)}
      selected={@chosen}
      on.select={@chosen = value}
    >
      view label(index) {
        "{index + 1}. {@rounds[index].cue.asker.label} "
        if @rounds[index].verdict == :accepted {
          <span class="badge success">"met"</span>
        } else if index < session.finished.size {
          <span class="badge danger">"skipped"</span>
        } else {
          <span class="badge">"open"</span>
        }
      }
    </tabs.Tabs>
    <tabs.Panel id="requests"><Review round={@rounds[@chosen]} key={@chosen}/></tabs.Panel>
  </div>
}

// That's the request that's under way, or else the first in which a move banged or caused trouble.
fn first_worth_a_look(session: Session) -> Size {
  if session.current is not none { return session.finished.size }
  session.finished.find_where(round => {
    round.has_banged()
      or not round.costly_slips.is_empty()
      or round.history.moves.any(move => not move.brought_in.is_empty())
  }) else 0
}

view Summary(session: Session) {
  <section class="summary" aria-label="Debrief" tabindex="-1" autofocus>
    <h2>
      <small>"Debrief · {practice.lesson.title}"</small>
      <span>
        "{session.met_count()} of {session.cues.size.with_noun("request", "requests")} met"
      </span>
    </h2>
    if session.current is none and practice.lesson.has_stars {
      <ul class="stars">
        for star in Star.all {
          is_earned = session.has_earned(star)
          <li class.is-earned={is_earned}>
            <span role="img" aria-label={if is_earned { "Earned:" } else { "Not earned:" }}>
              <Icon name={icons.star}/>
            </span>
            {star.label}
          </li>
        }
      </ul>
    }
    <WaysOn is_over={session.current is none}/>
  </section>
}

// These appear where Finish was, so they ignore the second half of a double click.
view WaysOn(is_over: Bool) {
  <div class="row">
    <button type="button" on.click={if event.click_count <= 1 { practice.start_lesson_again() }}>
      "Start this lesson again"
    </button>
    if not is_over {
      <button type="button" class="primary" on.click={practice.show_debrief(false)}>
        "Back to the desk"
      </button>
    } else if practice.lesson.next() is some(next) {
      <button
        type="button"
        class="primary"
        on.click={if event.click_count <= 1 { practice.open(next) }}
      >
        "Next: {next.title}"
      </button>
    }
  </div>
}
