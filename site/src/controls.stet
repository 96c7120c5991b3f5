import icons { Icon }
import ./keys
import ./playing
import ./remote
import ./steel/cue { Cue }
import ./steel/dent { Dent, max_depth }
import ./steel/ring { Ring }
import ./steel/sheet { max_dents }

// The second tone is the loudest in a whoop.
live whoop_hertz = remote.glimpse.hertz[1]

// These stay enabled, so that the focus isn't lost each time that a take is recorded or played.
live is_out_of_reach = not remote.status.accepts_touches()

pub view Cues() {
  <section>
    <header>
      <h2>"Show me"</h2>
      <button class="ghost small" on.click={playing.hush()}>
        <Icon name={icons.hand}/>"Hush"
      </button>
    </header>
    <div class="cues">
      for cue in Cue.all {
        <button
          class="cue"
          class.primary={cue == :storm}
          aria-label={cue.title}
          aria-pressed={remote.glimpse.cue == cue}
          aria-disabled={@is_out_of_reach}
          disabled={not playing.can_perform(cue)}
          style.--seconds="{cue.seconds}s"
          on.click={playing.start_or_stop(cue)}
        >
          <b>{cue.title}</b>
          <small>{cue.how}</small>
        </button>
      }
    </div>
  </section>
}

pub view BendSlider() {
  // If the slider had this handler as well as its pointerdown, it would capture the pointer.
  <section on.pointermove={playing.move_on_slider(event)}>
    <header>
      <h2><label for="bend">"Hold a bend"</label></h2>
      <p class="pitch number">"Whoop at {@whoop_hertz.to_fixed(0)} Hz"</p>
    </header>
    <input
      id="bend"
      type="range"
      min="-100"
      max="100"
      step="5"
      value={playing.hold.slider}
      on.pointerdown={playing.land_on_slider(event)}
      on.pointercancel={playing.drop(event.id)}
      on.input={playing.slide_to(value)}
      on.keydown={keys.key_down_on_slider(event)}
    />
    <div class="scale" aria-hidden="true">
      <span>"Flat"</span><span>"At rest"</span><span>"Arched"</span>
    </div>
  </section>
}

// This shows the sheet's own ring, which in a playback is the take's.
pub view Rings() {
  <section class="rings">
    <h2>"Let it ring"</h2>
    <div class="choices" role="group" aria-label="Let it ring">
      for ring in Ring.all {
        <button
          class="small"
          aria-pressed={remote.glimpse.ring == ring}
          aria-disabled={not remote.status.accepts(:let_ring(ring))}
          on.click={remote.send(:let_ring(ring))}
        >
          {ring.title}
        </button>
      }
    </div>
  </section>
}

pub view Tools() {
  <section>
    <header><h2>"Strike it with"</h2></header>
    <div class="choices" role="group" aria-label="Strike it with">
      <button aria-pressed={playing.tool == :knuckle} on.click={playing.pick_up(:knuckle)}>
        <Icon name={icons.pointer}/>"A knuckle"
      </button>
      <button aria-pressed={playing.tool == :hammer} on.click={playing.pick_up(:hammer)}>
        <Icon name={icons.hammer}/>"The hammer"
      </button>
    </div>
    <p class="advice">{advice(playing.tool, remote.glimpse.dents.size)}</p>
  </section>
}

fn advice(tool: playing.Tool, dent_count: Int) -> Str {
  match tool {
    :knuckle => "Every spot rings differently, and each dent has a note of its own."
    :hammer if dent_count < max_dents =>
      "Click the sheet to dent it. Hit a dent again to make it deeper and harder to pop."
    :hammer => "There’s no room for another dent, but you can still deepen these."
  }
}

pub view Dents() {
  live dents = remote.glimpse.dents

  <section>
    <header>
      <h2>"Dents"</h2>
      <button
        class="ghost small"
        aria-disabled={@is_out_of_reach}
        disabled={@dents.is_empty()}
        on.click={remote.send(:remove_dents)}
      >
        "Smooth them out"
      </button>
    </header>
    <div class="dents">
      for i, dent in @dents key i {
        <DentButton number={i + 1} dent={dent} on.push={remote.send(:push_dent(i))}/>
      }
    </div>
    <p>
      if @dents.is_empty() {
        "The sheet is smooth. Pick up the hammer to dent it."
      } else {
        "Arch the sheet to pop them out, and flatten it to pop them in. Or push one here."
      }
    </p>
  </section>
}

view DentButton(number: Int, dent: Dent, on.push) {
  live clicks = dent.clicks.with_noun("pop", "pops")

  <button
    class="dent {dent.side.name}"
    aria-label="Dent {number}, {dent.side.word}, depth {dent.depth} of {max_depth}, {@clicks}"
    aria-disabled={@is_out_of_reach}
    on.click={on.push()}
  >
    <DentProfile dent={dent}/>
    <b>"{number} {dent.side.word}"</b>
    <small>{@clicks}</small>
  </button>
}

// The dent as it would look if the sheet were cut through it.
view DentProfile(dent: Dent) {
  live sag = (2 + 2 * dent.depth) * (if dent.side == :inward { 1 } else { -1 })

  <svg viewBox="0 -9 44 18" aria-hidden="true">
    <path d="M2 0 H8 C15 0 15 {@sag} 22 {@sag} S29 0 36 0 H42"/>
  </svg>
}
