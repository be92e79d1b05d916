// The faces of the band, and of Joan, who speaks for the audience.
import ../rules/band { Listener, all_parts }
import ../rules/faults { distorts, feeds_back, hisses }
import ../rules/rig { Rig }

pub type Mood = happy | doubtful | pained

pub fn mood_of(rig: Rig, listener: Listener) -> Mood {
  // A howl in any speaker fills the whole hall.
  if all_parts().any(part => feeds_back(rig, part)) { return :pained }

  sounds_bad = listener.parts().any(part => distorts(rig, part) or hisses(rig, part))
  if sounds_bad { :doubtful } else { :happy }
}

pub table skin(listener: Listener) -> Literal {
  :audience    => "#f0c9ae"
  :singer      => "#a9683f"
  :keyboardist => "#f2c19b"
  :drummer     => "#c58c5c"
}

// A head is drawn about the origin.
pub view Head(listener: Listener, mood: Mood) {
  <BackHair listener={listener}/>
  <ellipse rx="16" ry="17.5" fill={skin(listener)}/>
  <FrontHair listener={listener}/>
  <g
    class="face mood-{mood.name}"
    fill="none"
    stroke="#2a1a16"
    stroke-width="1.8"
    stroke-linecap="round"
  >
    match mood {
      :happy => {
        <path d="M -6 0 v 1 M 6 0 v 1" stroke-width="3.2"/>
        <path d="M -6 7.5 q 6 9 12 0 z" fill="#fff" stroke-width="1.2"/>
      }
      :doubtful => {
        <path d="M -6 0 v 1 M 6 0 v 1" stroke-width="3.2"/>
        <path d="M -4 10 l 8 -1"/>
      }
      :pained => {
        <path d="M -9 -2 l 5 2.5 l -5 2.5 M 9 -2 l -5 2.5 l 5 2.5"/>
        <ellipse cy="10" rx="4.5" ry="3" fill="#2a1a16"/>
      }
    }
  </g>
}

view BackHair(listener: Listener) {
  match listener {
    :audience => <path
      d="M -17 12 a 21 21 0 1 1 34 0 z M -8 -17 a 9 9 0 1 1 16 0 z"
      fill="#d5d3da"
    />
    :singer => {
      <circle
        cy="-6"
        r="23"
        fill="#1d1210"
        stroke="#1d1210"
        stroke-width="10"
        stroke-linecap="round"
        stroke-dasharray="0 9"
      />
      <path d="M -17 8 v 4 M 17 8 v 4" stroke="#ffd166" stroke-width="4" stroke-linecap="round"/>
    }
    :keyboardist => <ellipse cy="-5" rx="18.5" ry="17" fill="#b5532a"/>
    :drummer => <ellipse cy="3" rx="18" ry="21" fill="#251a18"/>
  }
}

view FrontHair(listener: Listener) {
  match listener {
    :audience => {
      <path
        d="M -17 -2 q 0 -18 17 -17 q 17 -1 17 17 q -12 -4 -17 -11 q -5 7 -17 11"
        fill="#d5d3da"
      />
      <g fill="#fff5" stroke="#8c3b62" stroke-width="1.4">
        <circle cx="-6.5" r="5.2"/>
        <circle cx="6.5" r="5.2"/>
      </g>
    }
    :singer => <path d="M -16 -7 q 16 -17 32 0" fill="none" stroke="#ff92b4" stroke-width="4.5"/>
    :keyboardist => <path
      d="M -17 -4 q 0 -20 22 -20 q 14 4 12 20 l -6 -8 q -14 7 -28 8"
      fill="#b5532a"
    />
    :drummer => <path d="M -18 -6 q 0 -20 18 -20 q 18 0 18 20 z" fill="#e8a33d"/>
  }
}
