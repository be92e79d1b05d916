// A level diagram: one signal's level at each stage on its way to one listener.
import ../decibels { signed }
import ../panels/findings { Finding, findings, stage_label }
import ../panels/tracer { Remarks }
import ../rules/band { Listener, Part }
import ../rules/path { Stage, loudness, probe }
import ../rules/rig { Rig }
import ../rules/round { Round }
import ../rules/signal { Signal, ceiling, inaudible }

const left = 34
const column_width = 52
const plot_width = column_width * Stage.all.size
const top_level = 26
const bottom_level = -66
const pixels_a_decibel = 2

// A figure goes below its dot if there aren't this many pixels above it.
const room_for_figure = 24

data Sample { key stage: Stage, signal: Signal }

fn samples(rig: Rig, part: Part) -> List<Sample> {
  Stage.all.filter_map(stage => Sample { stage, signal: try probe(rig, part, stage) })
}

fn x_of(stage: Stage) -> Int { left + Int(stage) * column_width + column_width / 2 }

// A level that's off the scale is drawn at its edge.
fn y_of(level: Int) -> Int {
  (top_level - level.clamp(bottom_level, top_level)) * pixels_a_decibel
}

fn level_line(points: [Sample]) -> Text {
  points.map(point => "{x_of(point.stage)},{y_of(point.signal.level)}").join(" ")
}

fn hiss_area(points: [Sample]) -> Text {
  upper_edge = points.map(point => "{x_of(point.stage)},{y_of(point.signal.hiss)}")
  lower_edge = points.reversed().map(point => "{x_of(point.stage)},{y_of(bottom_level)}")
  (upper_edge + lower_edge).join(" ")
}

pub view Chart(round: Round, rig: Rig, part: Part) {
  live now = samples(rig, part)
  live found = findings(round, rig, part)
  live spoken = @now.map(point => "{point.stage.label} {signed(point.signal.level)}").join(", ")

  <figure class="chart source-{part.source.name}" id="chart-{part.source.name}">
    <h3>"{part.source.label} to {part.listener.speaker}"</h3>
    <svg
      viewBox="0 0 {left + plot_width} {y_of(bottom_level) + 20}"
      role="img"
      aria-label="In decibels: {@spoken}"
    >
      <Axes rig={rig} listener={part.listener}/>
      <polygon class="hiss" points={hiss_area(@now)}/>
      for stage in Stage.all {
        <Highlight stage={stage} found={@found.filter(finding => finding.stage == stage)}/>
      }
      if round.request.wanted_range(rig, part) is some((low, high)) and low > inaudible {
        <rect
          class="wanted"
          x={x_of(:speaker) - 16}
          y={y_of(high)}
          width="32"
          height={y_of(low) - y_of(high)}
          rx="2"
        />
      }
      <polyline class="before" points={level_line(samples(round.request.before, part))}/>
      <polyline class="now" points={level_line(@now)}/>
      <polyline
        class="distorted"
        points={level_line(@now.filter(point => point.signal.is_distorted()))}
      />
      for point in @now { <Dot point={point}/> }
    </svg>
    <Remarks found={@found} loudness={loudness(rig, part)}/>
  </figure>
}

view Axes(rig: Rig, listener: Listener) {
  <rect class="clip-zone" x={left} width={plot_width} height={y_of(ceiling)}/>
  for level in [ceiling, 0, -20, -40, -60] {
    <path class="rule" d="M {left} {y_of(level)} h {plot_width}"/>
    <text class="decibels" x={left - 6} y={y_of(level) + 4}>{signed(level)}</text>
  }
  for stage in Stage.all {
    <text x={x_of(stage)} y={y_of(bottom_level) + 15}>{stage_label(rig, listener, stage)}</text>
  }
}

// Shades the stage at which something came in.
view Highlight(stage: Stage, found: [Finding]) {
  for index, finding in found key index {
    <g class="highlight mark-{finding.mark.word()}" transform="translate({x_of(stage)} 0)">
      if index == 0 {
        <rect x={-column_width / 2} width={column_width} height={y_of(bottom_level)} rx="4"/>
      }
      <text y={y_of(bottom_level) - 6 - index * 12}>{finding.mark.word()}</text>
    </g>
  }
}

view Dot(point: Sample) {
  <g class="dot" transform="translate({x_of(point.stage)} {y_of(point.signal.level)})">
    <circle r="3.5"/>
    <text y={if y_of(point.signal.level) < room_for_figure { 18 } else { -10 }}>
      {signed(point.signal.level)}
    </text>
  </g>
}

pub view Key() {
  <ul class="key source-none" aria-label="Key">
    <KeyItem name="Level, in dB"><path class="now" d="M 0 6 H 24"/></KeyItem>
    <KeyItem name="When it was asked"><path class="before" d="M 0 6 H 24"/></KeyItem>
    <KeyItem name="Distorted"><path class="distorted" d="M 0 6 H 24"/></KeyItem>
    <KeyItem name="Hiss"><rect class="hiss" width="24" height="12"/></KeyItem>
    <KeyItem name="Wanted"><rect class="wanted" width="24" height="12"/></KeyItem>
    <KeyItem name="Overload"><rect class="clip-zone" width="24" height="12"/></KeyItem>
  </ul>
}

view KeyItem(name: Str, children: view()) {
  <li><svg viewBox="0 0 24 12" aria-hidden="true">children()</svg>{name}</li>
}
