import icons { Icon }
import site
import widgets/dialog
import widgets/tabs
import widgets/tooltips
import ./debrief/debrief { Debrief }
import ./desk/console { MixingDesk }
import ./lessons/lesson { Lesson }
import ./panels/mixes { Mixes }
import ./panels/request_card { RequestCard }
import ./panels/tracer { Tracer }
import ./practice
import ./rules/round { Round }
import ./stage/stage { BandStage }

const config = site.Config { base: "./" }

view Page() {
  <div class="app dark">
    <header class="top">
      <h1><Icon name={icons.sliders_vertical}/>"Sound Check Practice"</h1>
      <tabs.Tabs
        id="lessons"
        aria-label="Lessons"
        items={Lesson.all}
        selected={practice.lesson}
        on.select={practice.open(value)}
      >
        view label(item) { {item.title} }
      </tabs.Tabs>
      <div class="tools">
        <button
          type="button"
          class="small ghost"
          aria-pressed={practice.is_reviewing}
          disabled={practice.session.current is none}
          on.click={practice.show_debrief(not practice.is_reviewing)}
        >
          <Icon name={icons.chart_line}/>"Debrief"
        </button>
      </div>
    </header>
    <main>
      <tabs.Panel id="lessons">
        if practice.session.current is some(round) and not practice.is_reviewing {
          <Hall round={round} key={practice.lesson.name}/>
        } else {
          <Debrief session={practice.session} key={practice.lesson.name}/>
        }
      </tabs.Panel>
    </main>
    <dialog.ConfirmDialog/>
    <tooltips.Tooltips delay={700ms}/>
  </div>
}

view Hall(round: Round) {
  <div class="hall">
    <RequestCard round={round}/>
    <BandStage rig={round.rig}/>
    <Mixes round={round}/>
    <MixingDesk rig={round.rig}/>
    <Tracer round={round}/>
  </div>
}
