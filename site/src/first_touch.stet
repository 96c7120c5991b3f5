// A browser allows no sound until a finger has lifted. So until one has, a finger's tap is put off
// and its drag is refused, or else the sound would cut in partway through. A pen counts as a
// finger.
import ./hold { Percent, slack_pixels }
import ./picture/outline { Point }
import ./playing
import ./speakers
import ./steel/spot { Spot }

// What a finger will do as it lifts, unless it has been refused.
pub type Tap = strike(Spot) | slide(Percent)

data Finger { from: Point, tap: Tap?, is_refused: Bool = false }

// The fingers that came down while the sound was waiting.
var fingers = Map<Int, Finger>()

pub live is_refusing = @fingers.any((_, finger) => finger.is_refused)

pub fn is_waiting(pointer: Int) -> Bool { @fingers.has(pointer) }

pub fn press(event: PointerEvent, tap: Tap?) {
  if not (event.touch or event.pen) { return }
  speakers.wake()
  if speakers.is_waiting_for_a_lift() {
    @fingers[event.id] = Finger { from: Point { x: event.client_x, y: event.client_y }, tap }
  }
}

// The slider doesn't say which pointer moved it.
pub fn slide_to(percent: Percent) {
  pointer = @fingers.keys().first_where(id => @fingers[id].tap is some(:slide(_)))
  if pointer is some(id) {
    @fingers[id].tap = Tap.slide(percent)
  } else {
    playing.slide_to(percent)
  }
}

pub fn move(event: PointerEvent) {
  from = @fingers.get(event.id)?.from else return
  if (event.client_x - from.x).hypot(event.client_y - from.y) > slack_pixels { refuse(event.id) }
}

fn refuse(pointer: Int) {
  @fingers[pointer].is_refused = true
  playing.drop(pointer)
}

pub fn refuse_all() {
  for pointer in @fingers.keys() { refuse(pointer) }
}

// One finger's lifting allows the sound for them all.
pub fn lift() {
  for _, finger in replace(edit @fingers, Map()) {
    speakers.wake()
    if finger.is_refused { continue }
    match finger.tap {
      some(:strike(spot)) => playing.strike(spot)
      some(:slide(percent)) => playing.slide_to(percent)
      none => {}
    }
  }
}

pub fn cancel(pointer: Int) { _ = @fingers.swap_remove(pointer) }
