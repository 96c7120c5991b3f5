// Counts the sheet's ticks by the page's frames, even in a hidden tab.
import browser
import ./remote
import ./steel/tone { ticks_a_second }

// A hidden tab mostly gets no frames, so a long gap counts as a short one. While it's hidden, its
// timers can be a second apart.
const longest_gap_in_view = ticks_a_second / 2
const longest_gap_hidden = 2 * ticks_a_second

const time_between_hidden_frames = 100ms

pub type FrameClock { tick: Int }

pub fn FrameClock.new() -> FrameClock { FrameClock { tick: tick_at(window.performance.now()) } }

fn tick_at(milliseconds: F64) -> Int {
  (milliseconds / 1000.0 * F64(ticks_a_second)).to_int_clamped(0, 1 << 50)
}

// Waits for a frame, and says how many ticks have passed.
pub fn FrameClock.next_frame(edit self) -> Size {
  now = await race(() => await Window.next_frame(), () => await next_hidden_frame())
  earlier = replace(edit @tick, tick_at(now))
  longest_gap = if Window.is_visible() { longest_gap_in_view } else { longest_gap_hidden }
  (@tick - earlier).clamp(0, longest_gap)
}

// A hidden tab may never be shown again, so a timer stands in for its frames while there's a take
// to collect or an order to give.
fn next_hidden_frame() -> F64 {
  await until remote.has_open_take or not remote.unanswered.is_empty()
  loop {
    await sleep(time_between_hidden_frames)
    if not Window.is_visible() { return window.performance.now() }
  }
}
