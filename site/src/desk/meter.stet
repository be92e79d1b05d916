// A peak meter, with its clip lamp.
import ../decibels { signed }
import ../rules/path { Reading }
import ../rules/signal { ceiling }

// The colors in meter.css are placed for this range.
const lowest_level = -48

fn percent(level: Int) -> Int {
  max(0, level - lowest_level) * 100 / (ceiling - lowest_level)
}

fn describe(reading: Reading?) -> Text {
  Reading { level, is_clipping } = reading else return "no signal"
  if is_clipping { "{signed(level)} dB, clipping" } else { "{signed(level)} dB" }
}

pub view Meter(label: Str, reading: Reading?) {
  <div class="meter" role="img" aria-label="{label}: {describe(reading)}">
    <i class="clip-lamp" class.is-lit={reading?.is_clipping == true}></i>
    <div class="ladder" style.--zero="{percent(0)}%">
      if reading is some(shown) {
        <i class="lights" style.height="{percent(shown.level)}%"></i>
      }
    </div>
    <span class="peak">
      if reading is some(shown) { {signed(shown.level)} } else { "·" }
    </span>
  </div>
}
