// The hall and the band. Nothing here can be clicked.
import ../rules/rig { Rig }
import ./faces { Head, Mood, mood_of, skin }
import ./layout { height, width }

const flag_colors: List<Literal> = ["#ff92b4", "#ffd166", "#5fdccb", "#f4ead5", "#bda4ff"]

pub view Scenery(rig: Rig) {
  <Backdrop/>
  <Bunting/>
  <g transform="translate(150 222)"><Spotlight/><Keyboardist mood={mood_of(rig, :keyboardist)}/></g>
  <g transform="translate(350 222)"><Spotlight/><Singer mood={mood_of(rig, :singer)}/></g>
  <g transform="translate(536 222)"><Spotlight/><Drummer mood={mood_of(rig, :drummer)}/></g>
}

view Backdrop() {
  <defs>
    <linearGradient id="folds" x2="0.05" spreadMethod="repeat">
      <stop offset="0" stop-color="#42121e"/>
      <stop offset="0.55" stop-color="#6e2030"/>
      <stop offset="1" stop-color="#42121e"/>
    </linearGradient>
    <linearGradient id="beam" x2="0" y2="1">
      <stop offset="0" stop-color="#ffdf9e" stop-opacity="0.3"/>
      <stop offset="1" stop-color="#ffdf9e" stop-opacity="0.04"/>
    </linearGradient>
  </defs>
  <rect width={width} height="190" fill="url(#folds)"/>
  <rect y="186" width={width} height="140" fill="#553823"/>
  for board in -12..=12 {
    <path d="M {350 + board * 32} 186 L {350 + board * 46} 326" stroke="#432b1a"/>
  }
  <rect y="186" width={width} height="6" fill="#0004"/>
  <rect y="324" width={width} height={height - 324.0} fill="#201618"/>
  <rect y="322" width={width} height="6" fill="#7a5334"/>
}

view Bunting() {
  for swag in 0..2 {
    <g transform="translate({swag * 350} 6)">
      <path d="M 0 0 Q 175 48 350 0" fill="none" stroke="#f4ead588"/>
      for flag in 0..10 {
        along = (F64(flag) + 0.5) / 10.0
        place = "translate({along * 350.0} {96.0 * along * (1.0 - along)})"
        <path
          d="M -10 0 H 10 L 0 21 Z"
          transform="{place} rotate({15.0 - along * 30.0})"
          fill={flag_colors[flag % flag_colors.size]}
          opacity="0.8"
        />
      }
    </g>
  }
}

// Each performer is drawn standing on the origin.
view Spotlight() {
  <path d="M -14 -222 H 14 L 84 0 H -84 Z" fill="url(#beam)"/>
  <ellipse rx="84" ry="17" fill="#ffdf9e26"/>
}

view Body(shirt: Literal, trousers: Literal) {
  <path d="M -9 -62 V -12 M 9 -62 V -12" stroke={trousers} stroke-width="15"/>
  <path d="M -16 -8 h 9 M 7 -8 h 9" stroke="#17110f" stroke-width="9" stroke-linecap="round"/>
  <path d="M -18 -56 L -21 -98 Q -20 -112 0 -112 Q 20 -112 21 -98 L 18 -56 Z" fill={shirt}/>
}

view Keyboardist(mood: Mood) {
  <Body shirt="#2b8f86" trousers="#2b3347"/>
  <g transform="translate(0 -127)">
    <g class="nod"><Head listener={:keyboardist} mood={mood}/></g>
  </g>
  <path class="stand" d="M -34 2 L 30 -52 M 34 2 L -30 -52"/>
  <path
    class="arm nod"
    d="M -20 -100 l -11 20 l 9 12 M 20 -100 l 11 20 l -9 12"
    stroke={skin(:keyboardist)}
  />
  <rect x="-58" y="-68" width="116" height="21" rx="3" fill="#c43d3d"/>
  <rect x="-53" y="-67" width="106" height="11" fill="#f7f1e3"/>
  <path
    d="M -49 -59 H 52"
    stroke="#17110f"
    stroke-width="6"
    stroke-dasharray="3 2 3 7 3 2 3 2 3 7"
  />
}

view Singer(mood: Mood) {
  <Body shirt="#d9527f" trousers="#22202b"/>
  <g transform="translate(0 -127)"><g class="sway"><Head listener={:singer} mood={mood}/></g></g>
  <path class="arm" d="M 20 -100 l 12 24 l 11 -14" stroke={skin(:singer)}/>
  <g transform="translate(-6 -68) rotate(-24)">
    <path
      d="M 0 -14 a 19 19 0 1 0 0 28 a 14.5 14.5 0 1 0 0 -28"
      fill="#e9b25c"
      stroke="#8a5524"
      stroke-width="2"
    />
    <path d="M 6 0 H 62 M -18 -6 v 12" stroke="#4a2c16" stroke-width="6"/>
    <rect x="60" y="-5" width="13" height="10" rx="2" fill="#8a5524"/>
    <circle cx="1" r="6" fill="#2a1a10"/>
  </g>
  <path class="arm strum" d="M -20 -100 l -13 22 l 18 10" stroke={skin(:singer)}/>
  <path
    class="stand"
    d="M -52 4 l 8 -8 l 8 8 M -44 -4 V -100 l 20 -12 M 38 4 l 8 -8 l 8 8 M 46 -4 V -42 l -14 -9"
  />
  <Microphone transform="translate(-12 -117) rotate(-24)"/>
  <Microphone transform="translate(20 -58) rotate(-150)"/>
}

view Microphone(...g) {
  <g ...>
    <path d="M -15 0 H 0" stroke="#14161a" stroke-width="5" stroke-linecap="round"/>
    <circle r="4.6" fill="#cfd5dd" stroke="#6b7480"/>
  </g>
}

view Drummer(mood: Mood) {
  <g transform="translate(0 8)">
    <g transform="scale(1 0.9) translate(0 -12)"><Body shirt="#7059c2" trousers="#22202b"/></g>
    <g transform="translate(0 -127)"><g class="nod"><Head listener={:drummer} mood={mood}/></g></g>
    <g class="strum">
      <path
        class="arm"
        d="M -20 -100 l -12 18 l -9 -9 M 20 -100 l 12 18 l 9 -9"
        stroke={skin(:drummer)}
      />
      <path d="M -39 -89 l -16 -22 M 39 -89 l 16 -22" stroke="#f4ead5" stroke-width="2.5"/>
    </g>
  </g>
  <path class="stand" d="M -70 2 l 8 -8 l 8 8 M -62 -6 V -76 M 54 2 l 8 -8 l 8 8 M 62 -6 V -66"/>
  <ellipse cx="-62" cy="-74" rx="22" ry="3.5" fill="#e6bd55"/>
  <ellipse cx="62" cy="-64" rx="19" ry="3.5" fill="#e6bd55"/>
  for left in [-37, 5] {
    <rect x={left} y="-66" width="32" height="20" rx="3" fill="#35589e"/>
    <ellipse cx={left + 16} cy="-66" rx="16" ry="4" fill="#ece6d8"/>
  }
  <circle cy="-25" r="27" fill="#ece6d8" stroke="#35589e" stroke-width="5"/>
  <text class="band-name" y="-27">"The Tea"</text>
  <text class="band-name" y="-15">"Urns"</text>
}
