// The page's title, the lessons, and the buttons that are always at hand.
import icons { Icon }
import widgets/tabs
import ./help { HelpButton }
import ./lessons/lesson { Lesson }
import ./practice
import ./progress
import ./sound/headphones { ListenButton }

pub view TopBar() {
  <header class="top">
    <h1><Icon name={icons.sliders_vertical}/>"Sound Check Practice"</h1>
    <tabs.Tabs
      id="lessons"
      aria-label="Lessons"
      items={Lesson.all}
      selected={practice.lesson}
      on.select={practice.open(value)}
    >
      view label(lesson) {
        stars = progress.stars_for(lesson)
        {lesson.title}
        if stars > 0 {
          <span class="best" role="img" aria-label={stars.with_noun("star", "stars")}>
            {"★".repeat(stars)}
          </span>
        }
      }
    </tabs.Tabs>
    <div class="tools">
      <ListenButton/>
      <button
        type="button"
        class="small ghost"
        aria-pressed={practice.is_reviewing}
        disabled={practice.session.current is none}
        on.click={practice.show_debrief(not practice.is_reviewing)}
      >
        <Icon name={icons.chart_line}/>"Debrief"
      </button>
      <HelpButton/>
    </div>
  </header>
}
