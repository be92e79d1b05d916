// What each listener hears, against what they want.
import ../decibels { signed }
import ../following
import ../rules/band { Listener, Part, Source }
import ../rules/baseline { broken_agreement }
import ../rules/path { loudness }
import ../rules/request { Fault }
import ../rules/round { Round }
import ../rules/signal { ceiling, inaudible }
import ./findings { findings }
import ./wording { recall }

pub view Mixes(round: Round) {
  <section class="mixes" aria-label="What each listener hears">
    for listener in Listener.all {
      bus = round.rig.bus_of(listener)
      <div class="mix bus-{bus?.name else "none"}" id="mix-{listener.name}">
        <h2>"{listener.label} hears" <small>{bus?.label else ""}</small></h2>
        for source in Source.all {
          <PartButton round={round} part={Part(source, listener)}/>
        }
      </div>
    }
  </section>
}

fn percent(level: Int) -> Int {
  (level.clamp(inaudible, ceiling) - inaudible) * 100 / (ceiling - inaudible)
}

// A word that fits above a bar, so that a fault isn't marked by its color alone.
table word_for(fault: Fault) -> Literal {
  :feedback   => "howling"
  :distortion => "distorted"
  :hiss       => "hissing"
  :ringing    => "ringing"
  :change     => "moved"
}

action show_path(part: Part) {
  restart if running

  following.follow(part)

  // The new remarks may make the panel taller.
  await next_draw()
  Window.scroll_into_view("tracer")
}

view PartButton(round: Round, part: Part) {
  live level = loudness(round.rig, part)
  live mark = findings(round, round.rig, part).first_where(it => it.mark != :lost)?.mark
  live reminder =
    broken_agreement(round, round.rig, part).map(agreed => " ({recall(agreed)})") else ""
  live spoken_level = if @level == inaudible { "silent" } else { "{@level} dB" }

  <button
    type="button"
    class="plain part source-{part.source.name} mark-{@mark?.word() else "none"}"
    aria-label="Follow {part.source.label} to {part.listener.label}"
    aria-description="{@spoken_level} {@mark?.label() else ""}{@reminder}"
    aria-pressed={following.part == part}
    data-tip="{if @mark is some(mark) { "{mark.label()}{@reminder}. " } else { "" }}Click to follow this signal"
    on.click={show_path(part)}
  >
    <span>{part.source.label}</span>
    <span class="scale">
      if @mark is some(:fault(fault)) { <span class="fault">{word_for(fault)}</span> }
      if round.request.wanted_range(round.rig, part) is some((low, high)) {
        <i
          class="range"
          class.is-asked-for={round.request.frees(part)}
          style.left="{percent(low)}%"
          style.right="{100 - percent(high)}%"
        ></i>
      }
      <i class="bar" style.width="{percent(@level)}%"></i>
    </span>
    <span class="level">
      if @level == inaudible { "·" } else { {signed(@level)} }
    </span>
  </button>
}
