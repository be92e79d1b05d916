// One request gone over again: the moves that were made, and the diagrams after any one of them.
import widgets/tabs
import ../panels/bang_words { review_bang }
import ../rules/band { Listener, Part, Source }
import ../rules/blame { is_marked }
import ../rules/move { Move, Slip }
import ../rules/request { Fault, Trouble }
import ../rules/rig { Rig }
import ../rules/round { Round }
import ./chart { Chart, Key }
import ./moves { best_snapshot, describe_move, new_troubles, worst_off }

pub view Review(round: Round) {
  var shown = best_snapshot(round)
  live rig = round.history.rig_after(@shown.move_count)

  fn go_to(move_count: Size) {
    @shown.move_count = move_count
    if worst_off(round, move_count) is some(listener) { @shown.listener = listener }
  }

  <div class="review">
    <Timeline round={round} move_count={@shown.move_count} on.choose={go_to(value)}/>
    <section aria-label="Level diagrams">
      <div class="toolbar">
        <tabs.Tabs
          id="listeners"
          aria-label="Listener"
          items={Listener.all}
          selected={@shown.listener}
          on.select={@shown.listener = value}
        >
          view label(listener) {
            {listener.label}
            if worst_fault(round, @rig, listener) is some(fault) {
              <i class="lamp mark-{fault.name}"></i>
            }
          }
        </tabs.Tabs>
        <Key/>
      </div>
      <tabs.Panel id="listeners">
        <div class="charts">
          for source in Source.all {
            <Chart round={round} rig={@rig} part={Part(source, @shown.listener)}/>
          }
        </div>
      </tabs.Panel>
    </section>
  </div>
}

fn worst_fault(round: Round, rig: Rig, listener: Listener) -> Fault? {
  parts = listener.parts()
  Fault.all.first_where(fault => {
    parts.any(part => is_marked(round.request, rig, Trouble { fault, part }))
  })
}

view Timeline(round: Round, move_count: Size, on.choose: Size) {
  <section class="timeline" aria-label="Your moves">
    <h3>"“{round.cue.words}”"</h3>
    <p class="muted">
      if round.history.moves.is_empty() {
        if round.costly_slips.is_empty() {
          "You made no moves."
        } else {
          "You took back every move."
        }
      } else {
        "Pick a move to see the signals just after it."
      }
    </p>
    <ol>
      for count in 0..=round.history.moves.size {
        <li>
          <button
            type="button"
            class="plain move"
            aria-pressed={count == move_count}
            on.click={on.choose(count)}
          >
            if count == 0 {
              <span class="act">"When it was asked"</span>
            } else {
              move = round.history.moves[count - 1]
              <span class="act">{describe_move(move)}</span>
              <Bang move={move}/>
            }
            <Consequences troubles={new_troubles(round, count)}/>
          </button>
        </li>
      }
    </ol>
    if not round.costly_slips.is_empty() { <CostlySlips slips={round.costly_slips}/> }
    if round.verdict == :accepted { <p class="moral">{round.cue.moral}</p> }
  </section>
}

// These are off the list, but the debrief still has to show where the third star went.
view CostlySlips(slips: [Slip]) {
  <div class="slips">
    <p class="muted">"Taken back, but not before it was heard:"</p>
    for index, slip in slips key index {
      <p class="slip">
        <span>{describe_move(slip.move)}</span>
        <Bang move={slip.move}/>
        <Consequences troubles={slip.heard}/>
      </p>
    }
  </div>
}

view Bang(move: Move) {
  if not move.banged.is_empty() and move.act is :change(change) {
    <span class="consequence mark-bang">{review_bang(move.before, change)}</span>
  }
}

view Consequences(troubles: [Trouble]) {
  for fault in Fault.all {
    sufferers = Listener.all.filter(
      listener => troubles.any(it => it.fault == fault and it.part.listener == listener)
    )
    if sufferers.is_empty() { continue }
    <span class="consequence mark-{fault.name}">
      "{fault.label} for {sufferers.map(listener => listener.label).join(", ")}"
    </span>
  }
}
