import ./controls
import ./keys
import ./player
import ./score { Score }
import ./speakers { BrowserSpeakers, Speakers }
import ./stage { Stage }
import ./steel/listening { sound_of }

with Speakers = BrowserSpeakers {}

view Page() {
  live sound = sound_of(player.glimpse)

  <main class="studio dark" on.keydown={keys.key_down(event)} on.keyup={keys.key_up(event)}>
    <header>
      <h1>"Wobbling a Steel Sheet"</h1>
      <p>"There’s a whole storm in this piece of an oil drum. Turn your sound on."</p>
      if player.is_mute {
        <p class="alert warning" role="alert">
          "This browser can’t make the sound here, so you’ll only see the sheet move. It needs Web Audio, and a page that’s served over https."
        </p>
      }
    </header>
    <div class="scene">
      <Stage/>
      <p class="sound {@sound.name}">{@sound.word}</p>
    </div>
    <Score/>
    <div class="controls">
      <controls.Cues/><controls.BendSlider/><controls.Tools/><controls.Dents/>
    </div>
  </main>
}
