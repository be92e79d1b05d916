// The speakers, which show whether they're playing, ringing or feeding back, or have just banged.
import ../rules/band { Listener }
import ../rules/faults { feeds_back, rings }
import ../rules/path { loudness }
import ../rules/rig { Rig }
import ../rules/signal { inaudible }
import ./layout { speaker_place, width }

type Activity = silent | playing | ringing | howling

fn activity_of(rig: Rig, listener: Listener) -> Activity {
  parts = listener.parts()
  if parts.any(part => feeds_back(rig, part)) { return :howling }
  if parts.any(part => rings(rig, part)) { return :ringing }
  if parts.any(part => loudness(rig, part) > inaudible) { return :playing }
  :silent
}

pub view Speaker(rig: Rig, listener: Listener, has_banged: Bool) {
  live place = speaker_place(listener)
  live activity = activity_of(rig, listener)

  <g
    id="speaker-{listener.name}"
    class="bus-{rig.bus_of(listener)?.name else "none"}"
    data-activity={@activity.name}
  >
    if listener == :audience {
      <Cabinet x={@place.x} y={@place.y} has_banged={has_banged}><HallSpeaker/></Cabinet>
      <Cabinet x={width - @place.x} y={@place.y} has_banged={has_banged}><HallSpeaker/></Cabinet>
    } else {
      <Cabinet x={@place.x} y={@place.y} has_banged={has_banged}><Wedge/></Cabinet>
    }
  </g>
}

view Cabinet(x: F64, y: F64, has_banged: Bool, children: view()) {
  <g transform="translate({x} {y})">
    children()
    if has_banged {
      <g class="bang">
        <path d="M -39 -10 l 10 -7 l -5 -14 l 16 4 l 5 -15 l 12 12 l 13 -13 l 5 16 l 17 -5 l -5 15 l 10 7 l -10 7 l 5 14 l -16 -4 l -5 14 l -12 -11 l -13 12 l -5 -15 l -17 5 l 5 -15 z"/>
        <text y="-4">"BANG"</text>
      </g>
    }
  </g>
}

view HallSpeaker() {
  <path d="M 0 20 V 92 l -14 16 M 0 92 l 14 16" fill="none" stroke="#14161a" stroke-width="4"/>
  <rect class="cabinet" x="-24" y="-44" width="48" height="70" rx="5"/>
  <rect class="cone" x="-12" y="-36" width="24" height="10" rx="3"/>
  <circle class="cone" r="17"/>
  <circle class="dome" r="6"/>
  <circle class="wave" r="20"/>
}

view Wedge() {
  <path class="cabinet" d="M -26 -17 H 26 L 35 17 H -35 Z"/>
  <circle class="cone" r="13"/>
  <circle class="dome" r="5"/>
  <circle class="wave" r="16"/>
}
