// The browser's speakers, which it opens and starts only in answer to a press.
import browser
import ./steel/mixer { sample_rate }

// A page test's audio thread never asks for samples, so tests put a fake in this one's place.
pub port Speakers {
  open() -> AudioContext?
}

pub data BrowserSpeakers {}

pub BrowserSpeakers is Speakers {
  fn open(self) -> AudioContext? {
    if not window.supports("AudioWorkletNode") { return none }
    context = AudioContext(latency_hint: :interactive, sample_rate: sample_rate) catch _ {
      return none
    }

    // Over plain http, a context has no audio thread to run the page's code on.
    if context.supports("audioWorklet") { context } else { none }
  }
}

// If the browser never starts them, the sheet goes ahead without after two seconds.
const checks_for_a_start = 100
const time_between_checks = 20ms

type Outlet = untried | open(AudioContext) | missing

var outlet = Outlet.untried

fn open_outlet() {
  @outlet = if Speakers.open() is some(context) { :open(context) } else { :missing }
}

// This has to be called in answer to a press, and a finger only counts once it's lifted.
pub fn wake() {
  if @outlet is :untried { open_outlet() }
  if @outlet is :open(context) and context.state != :running { resume(context) }
}

action resume(context: AudioContext) {
  overlap if running

  // If the browser refuses, the next press tries again.
  await context.resume() catch _ {}
}

pub fn is_waiting_for_a_lift() -> Bool {
  @outlet is :open(context)
    and context.state != :running
    and not (navigator.supports("userActivation") and navigator.user_activation.has_been_active)
}

// It's none if this browser can't make the sound.
pub fn context_once_woken() -> AudioContext? {
  await until @outlet is not :untried
  if @outlet is :open(context) { context } else { none }
}

pub fn let_start(context: AudioContext) {
  for _ in 0..checks_for_a_start {
    if context.state == :running { return }
    await sleep(time_between_checks)
  }
}

pub fn reopen() {
  if @outlet is :open(context) { discard(context) }
  open_outlet()
}

action discard(context: AudioContext) {
  overlap if running

  await context.close()
}
