// The buzzer's controls, and a dial that shows which tufts each rhythm wakes.
import icons { Icon }
import ./play
import ./rules/buzzer { Rhythm, hertz_at, last_notch, place_of }
import ./rules/cut { Length }
import ./rules/flex { response }
import ./wording

const dial_width = 300.0
const dial_height = 40.0

// The outline of the hump that shows how well each place on the dial wakes one length of tuft.
fn hump(length: Length) -> Text {
  points = List.filled_by(121, i => {
    share = F64(i) / 120.0
    height = response(length, hertz_at(share * F64(last_notch))) * (dial_height - 2.0)
    "{(share * dial_width).round_to(1)},{(dial_height - height).round_to(1)}"
  })

  "0,{dial_height} {points.join(" ")} {dial_width},{dial_height}"
}

const humps: List<Text> = Length.all.map(hump)

pub view BuzzerView() {
  live is_on = play.game.buzzer.is_on

  <section class="buzzer" aria-label="Rattle the table">
    <div class="pads">
      <button class="pad switch" aria-pressed={@is_on} on.click={play.toggle_buzzer()}>
        <Icon name={icons.power}/>"Buzzer"
      </button>
      for rhythm in Rhythm.all {
        <button
          class="pad"
          style.--tuft={rhythm.wakes.color}
          aria-label={rhythm.label}
          aria-pressed={play.game.buzzer.is_playing(rhythm)}
          on.click={play.press_rhythm(rhythm)}
        >
          {rhythm.label}<small>"{rhythm.wakes.name} tufts"</small><kbd>"{Int(rhythm) + 1}"</kbd>
        </button>
      }
    </div>
    <Dial/>
    <p class="report">{wording.rattle_report(play.game)}</p>
  </section>
}

view Dial() {
  live notch = play.game.buzzer.notch

  <div class="dial">
    <svg viewBox="0 0 {dial_width} {dial_height}" preserveAspectRatio="none" aria-hidden="true">
      for length in Length.all {
        <polygon
          points={humps[Int(length)]}
          fill={length.color}
          fill-opacity={(0.3 + 0.7 * play.game.wakefulness(length)).round_to(1)}
        />
      }
      if play.game.needle_hertz() is some(hertz) {
        x = (place_of(hertz) / F64(last_notch)).clamp(0.0, 1.0) * dial_width
        <line class="needle" x1={x.round()} x2={x.round()} y1="0" y2={dial_height}/>
      }
    </svg>
    <input
      type="range"
      aria-label="Rhythm"
      aria-valuetext="{hertz_at(F64(@notch)).to_fixed(1)} times a second"
      min="0"
      max={last_notch}
      value={@notch}
      on.input={play.tune_buzzer(value)}
    />
  </div>
}
