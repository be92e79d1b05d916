import icons { Icon }
import site
import widgets/dialog
import widgets/tabs
import widgets/tooltips
import ./desk/console { MixingDesk }
import ./lessons/lesson { Lesson }
import ./panels/mixes { Mixes }
import ./panels/request_card { RequestCard }
import ./panels/tracer { Tracer }
import ./practice
import ./rules/round { Round }
import ./stage/stage { BandStage }

const config = site.Config { base: "./" }

view Page() {
  <div class="app dark">
    <header class="top">
      <h1><Icon name={icons.sliders_vertical}/>"Sound Check Practice"</h1>
      <tabs.Tabs
        id="lessons"
        aria-label="Lessons"
        items={Lesson.all}
        selected={practice.lesson}
        on.select={practice.open(value)}
      >
        view label(item) { {item.title} }
      </tabs.Tabs>
    </header>
    <main>
      <tabs.Panel id="lessons">
        if practice.session.current is some(round) {
          <Hall round={round} key={practice.lesson.name}/>
        } else {
          <button type="button" on.click={practice.start_lesson_again()}>
            "Play this lesson again"
          </button>
        }
      </tabs.Panel>
    </main>
    <dialog.ConfirmDialog/>
    <tooltips.Tooltips delay={700ms}/>
  </div>
}

view Hall(round: Round) {
  <div class="hall">
    <RequestCard round={round}/>
    <BandStage rig={round.rig}/>
    <Mixes round={round}/>
    <MixingDesk rig={round.rig}/>
    <Tracer round={round}/>
  </div>
}
