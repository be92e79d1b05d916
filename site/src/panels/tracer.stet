// Follows one signal through every stage as the desk is worked.
import ../decibels { signed }
import ../following
import ../rules/path { Stage, loudness, probe }
import ../rules/round { Round }
import ../rules/signal { inaudible }
import ./findings { Finding, findings, stage_label }

pub view Tracer(round: Round) {
  live part = following.part
  live found = findings(round, round.rig, @part)

  <section class="tracer source-{@part.source.name}" id="tracer" aria-label="Signal path">
    <h2><small>"Following"</small>"{@part.source.label} to {@part.listener.speaker}"</h2>
    <ol class="path">
      for stage in Stage.all {
        signal = probe(round.rig, @part, stage)
        mark = @found.first_where(finding => finding.stage == stage)?.mark
        <li
          class="mark-{mark?.word() else "none"}"
          class.is-dark={signal is none}
          class.is-distorted={signal?.is_distorted() == true}
        >
          <b>
            if signal is some(here) {
              {signed(here.level)}
            } else if mark is none {
              "·"
            } else {
              "×"
            }
          </b>
          <span>{stage_label(round.rig, @part.listener, stage)}</span>
        </li>
      }
    </ol>
    <Remarks found={@found} loudness={loudness(round.rig, @part)}/>
  </section>
}

pub view Remarks(found: [Finding], loudness: Int) {
  <div class="remarks">
    for index, finding in found key index {
      <p class="mark-{finding.mark.word()}"><strong>"{finding.title()}. "</strong>{finding.text}</p>
    }
    if found.is_empty() and loudness == inaudible {
      <p>"It’s connected all the way, but too quiet to hear."</p>
    } else if found.is_empty() {
      <p>"It arrives at {signed(loudness)} dB, and sounds clean."</p>
    }
  </div>
}
