import ./player
import ./playing

// The second tone is the loudest in a whoop.
live whoop_hertz = player.glimpse.hertz[1]

pub view BendSlider() {
  <section>
    <header>
      <h2><label for="bend">"Hold a bend"</label></h2>
      <p class="pitch number">"Whoop at {@whoop_hertz.to_fixed(0)} Hz"</p>
    </header>
    <input
      id="bend"
      type="range"
      min="-100"
      max="100"
      step="5"
      value={playing.hold.slider}
      on.input={playing.slide_to(value)}
      on.keydown={if event.key.starts_with("Arrow") { event.stop_propagation() }}
    />
    <div class="scale" aria-hidden="true">
      <span>"Flat"</span><span>"At rest"</span><span>"Arched"</span>
    </div>
  </section>
}
