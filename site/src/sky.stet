// The weather behind the sheet, which lights up with the sound.
import ./remote
import ./steel/listening { brilliance, power_between }

const left_bolt = "M150 -10 L128 62 L152 78 L104 168 L122 182 L70 290 L84 300 L52 392 M128 62 L74 104 L80 122 L36 160 M104 168 L160 224"
const right_bolt = "M838 -10 L872 54 L852 76 L910 150 L892 172 L948 270 L934 284 L968 366 M872 54 L930 72 L938 96 L984 120 M892 172 L850 226"

pub view Sky() {
  live flash = brilliance(remote.glimpse).powi(2)
  live rumble = min(power_between(remote.glimpse, 0.0, 300.0), 1.0)

  <div class="sky" aria-hidden="true">
    <div class="clouds" style.opacity="{0.25 + 0.5 * @rumble + 0.4 * @flash}"></div>
    if remote.glimpse.cue == :storm { <div class="rain"></div> }
    <svg
      class="lightning"
      viewBox="0 0 1000 660"
      preserveAspectRatio="none"
      style.opacity="{@flash}"
    >
      <path d="{left_bolt} {right_bolt}"/>
    </svg>
  </div>
}
