import icons { Icon }
import widgets/dialog
import ./audio
import ./controls
import ./keys
import ./playing
import ./recorder { Recorder }
import ./remote
import ./score { Score }
import ./sky { Sky }
import ./speakers { BrowserSpeakers, Speakers }
import ./stage { Stage }
import ./steel/dent { Dent, sound_click }
import ./steel/listening { sound_of }
import ./take_list { TakeList }

with Speakers = BrowserSpeakers {}

// Nothing on the page or the audio thread sounds a click, except a dent that's changing sides.
claim never uses sound_click except [Dent.turn_over]

view Page() {
  <main
    class="studio dark"
    on.keydown={keys.key_down(event)}
    on.keyup={keys.key_up(event)}
    on.pointerup={playing.end_wait()}
  >
    <header>
      <h1>"Wobbling a Steel Sheet"</h1>
      <p>"There’s a whole storm in this piece of an oil drum. Turn your sound on."</p>
    </header>
    <Scene/>
    <Recorder/>
    <Score/>
    <div class="controls">
      <controls.Cues/>
      <TakeList/>
      <controls.BendSlider/>
      <controls.Rings/>
      <controls.Tools/>
      <controls.Dents/>
      <keys.KeyList/>
    </div>
    <dialog.ConfirmDialog/>
  </main>
}

view Scene() {
  live sound = sound_of(remote.glimpse)

  <div class="scene">
    <Sky/>
    <div class="stage-room"><Stage/></div>
    <p class="sound {@sound.name}">{@sound.word}</p>
    <ul class="hints">
      <li>
        <Icon name={icons.move_horizontal}/><span><b>"Drag sideways"</b>" to whoop"</span>
      </li>
      <li>
        <Icon name={icons.move_vertical}/><span><b>"Shake up and down"</b>" for thunder"</span>
      </li>
      <li><Icon name={icons.pointer}/><span><b>"Tap anywhere"</b>" to ring it"</span></li>
    </ul>
    if playing.hold.presses.any_is_refused() {
      <p class="alert" role="alert">"Tap the sheet to turn its sound on."</p>
    } else if audio.state is :not_loaded | :retrying {
      <p class="alert warning" role="alert">
        "The sound couldn’t be loaded. Check your connection, and touch the sheet again."
      </p>
    } else if audio.state is :no_web_audio {
      <p class="alert warning" role="alert">
        "This browser can’t make the sound here. It needs Web Audio, on a page that’s served over https."
      </p>
    }
  </div>
}
