import site
import widgets/dialog
import widgets/tabs
import widgets/toasts
import widgets/tooltips
import ./debrief/debrief { Debrief }
import ./desk/console { MixingDesk }
import ./panels/bang_notice { BangNotice }
import ./panels/mixes { Mixes }
import ./panels/request_card { RequestCard }
import ./panels/tracer { Tracer }
import ./practice
import ./rules/round { Round }
import ./stage/stage { BandStage }
import ./top_bar { TopBar }

const config = site.Config { base: "./" }

view Page() {
  <div class="app dark">
    <TopBar/>
    <main>
      <tabs.Panel id="lessons">
        if practice.round_at_desk is some(round) {
          <Hall round={round} key={practice.lesson.name}/>
        } else {
          <Debrief session={practice.session} key={practice.lesson.name}/>
        }
      </tabs.Panel>
    </main>
    <dialog.ConfirmDialog/>
    <toasts.ToastList/>
    <tooltips.Tooltips popup_class="tip" delay={700ms}/>
  </div>
}

view Hall(round: Round) {
  <div class="hall">
    <RequestCard round={round}/>
    <BandStage rig={round.rig} banged={round.just_banged}/>
    <Mixes round={round}/>
    <MixingDesk rig={round.rig}/>
    <Tracer round={round}/>
    <BangNotice round={round}/>
  </div>
}
