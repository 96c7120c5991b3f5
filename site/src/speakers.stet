import browser
import ./steel/mixer { sample_rate }

// A page test's audio thread never asks for samples, so tests put a fake in this one's place.
pub port Speakers {
  open() -> AudioContext?
}

pub data BrowserSpeakers {}

pub BrowserSpeakers is Speakers {
  fn open(self) -> AudioContext? {
    if not window.supports("AudioWorkletNode") { return none }
    context = AudioContext(latency_hint: :interactive, sample_rate: sample_rate) catch _ {
      return none
    }

    // Over plain http, a context has no audio thread to run the page's code on.
    if context.supports("audioWorklet") { context } else { none }
  }
}
