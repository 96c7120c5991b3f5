// Record and Stop, which stay with the sheet however the controls are scrolled.
import icons { Icon }
import ./remote
import ./steel/tone { ticks_a_second }
import ./takes

pub fn in_seconds(ticks: Int) -> Text { "{(F64(ticks) / F64(ticks_a_second)).to_fixed(1)} s" }

pub view Recorder() {
  live is_recording = remote.status.is_recording()

  <section class="recorder" aria-label="Recorder">
    <button
      class="record"
      aria-pressed={@is_recording}
      aria-describedby="recorder-advice"
      disabled={not (@is_recording or takes.can_record)}
      on.click={takes.record_or_stop()}
    >
      <Icon name={icons.circle}/>"Record"
    </button>
    <button id="stop" disabled={remote.status is :free} on.click={remote.give_order(:stop)}>
      <Icon name={icons.square}/>"Stop"
    </button>
    <p>
      <b role="status">
        match remote.status {
          :free => ""
          :hushing => "Hushing"
          :quieting => "Quiet, please"
          :ready => "Ready"
          :recording(_) => "Recording"
          :playing(_) => if takes.playing is some(label) { "Playing {label.name()}" }
        }
      </b>
      if remote.status is :recording(ticks) | :playing(ticks) {
        <span class="number" role="timer">{in_seconds(ticks)}</span>
      }
      <small id="recorder-advice">
        if remote.status is :ready {
          "Touch the sheet or start a cue."
        } else if takes.is_full and not @is_recording {
          "There’s room for eight takes. Delete one to record."
        }
      </small>
    </p>
    if takes.could_not_store {
      <div class="alert warning" role="alert">
        "This browser couldn’t store the latest change to your takes. You can play and save them until you reload."
      </div>
    }
  </section>
}
