// The desk's knobs, faders and buttons.
import page
import ../decibels { setting }
import ../rules/desk { max_volume, off }

const knob_pixels_a_step = 4.0
const knob_sweep_degrees = 270.0

// This matches the height in controls.css, so that a fader's cap stays under the pointer.
const fader_pixels_a_step = 3.0

data Grip { pointer: Int, y: F64, position: Int }

// A slider that's dragged from wherever it is, since one that jumped to a click could start a howl.
// The hidden input is for the keyboard and for screen readers.
view Slider(
  label: Str,
  tip: Str? = none,
  position: Int,
  low: Int,
  high: Int,
  pixels_a_step: F64,
  on.move: Int,
  children: view(),
) {
  var id = page.uuid()
  var grip: Grip? = none

  fn take_hold(event: PointerEvent) {
    if event.button != 0 { return }
    event.prevent_default()
    Window.focus("slider-{@id}")
    @grip = Grip { pointer: event.id, y: event.client_y, position }
  }

  fn drag(event: PointerEvent) {
    start = @grip else return
    if start.pointer != event.id { return }
    reached = F64(start.position) + (start.y - event.client_y) / pixels_a_step
    on.move(reached.round().to_int_clamped(low, high))
  }

  <div
    class="slider"
    data-tip={tip}
    on.pointerdown={take_hold(event)}
    on.pointermove={drag(event)}
    on.pointerup={@grip = none}
    on.pointercancel={@grip = none}
  >
    <input
      id="slider-{@id}"
      type="range"
      aria-label={label}
      aria-valuetext={if position == off { "off" } else { "{position} dB" }}
      data-tip={tip}
      min={low}
      max={high}
      value={position}
      on.input={on.move(value)}
    />
    children()
  </div>
}

pub view Knob(
  label: Str,
  tip: Str,
  position: Int,
  low: Int = off,
  high: Int = max_volume,
  on.move: Int,
) {
  live turn = F64(position - low) / F64(high - low) * knob_sweep_degrees

  <Slider
    label={label}
    tip={tip}
    position={position}
    low={low}
    high={high}
    pixels_a_step={knob_pixels_a_step}
    on.move={on.move(value)}
  >
    <div class="knob" class.is-off={position == off} aria-hidden="true">
      <svg viewBox="-22 -22 44 44">
        <g transform="rotate(135)">
          <circle
            class="track"
            r="19"
            pathLength="360"
            stroke-dasharray="{knob_sweep_degrees} 360"
          />
          <circle class="arc" r="19" pathLength="360" stroke-dasharray="{@turn} 360"/>
          <circle class="skirt" r="14.5"/>
          <circle class="knob-cap" r="11"/>
          <path class="pointer" d="M 3 0 H 11" transform="rotate({@turn})"/>
        </g>
      </svg>
      <span class="setting">{setting(position)}</span>
    </div>
  </Slider>
}

pub view Fader(label: Str, position: Int, on.move: Int) {
  <Slider
    label={label}
    position={position}
    low={off}
    high={max_volume}
    pixels_a_step={fader_pixels_a_step}
    on.move={on.move(value)}
  >
    <div class="fader" aria-hidden="true">
      for mark in off..=max_volume by 10 {
        <i class="mark" class.unity={mark == 0} style.bottom="{fader_percent(mark)}%"></i>
      }
      <span class="fader-cap setting" style.bottom="{fader_percent(position)}%">
        {setting(position)}
      </span>
    </div>
  </Slider>
}

fn fader_percent(position: Int) -> Int { (position - off) * 100 / (max_volume - off) }

pub view Switch(
  label: Str,
  tip: Str,
  is_on: Bool,
  color: Literal,
  on.flip: Bool,
  children: view(),
) {
  <button
    type="button"
    class="switch"
    style.--lit={color}
    aria-label={label}
    aria-pressed={is_on}
    data-tip={tip}
    on.click={on.flip(not is_on)}
  >
    children()
  </button>
}
