// Each press of a mouse, a finger or a pen, from landing to lifting.
//
// A press usually taps as it lands, and may go on to drag. But a browser allows no sound until a
// finger has lifted. So until one has, a finger's tap waits and its drag is refused, or else the
// sound would cut in partway through.
import ./picture/outline { Point }
import ./steel/spot { Spot }

// A press that slips by no more than this is only a tap. It's in the screen's pixels, since a
// finger is no steadier on a small stage.
const slack_pixels = 10.0

// Where the slider is.
pub type Percent = Int where -100 <= it <= 100

pub type Tap = strike(Spot) | slide(Percent)

type Phase =
  // Once the wait is over, it can go on to drag if it still has hold of the sheet.
  | waiting(has_hold: Bool)

  // It does nothing more.
  | refused
  | resting
  | dragging(to: Point)

// Only a press that had to wait has a tap left to make.
data Press { from: Point, phase: Phase, tap: Tap? = none }

fn Press.is_on_slider(self) -> Bool { @tap is some(:slide(_)) }

fn Press.is_held_back(self) -> Bool { @phase is :waiting(_) | :refused }

pub data Drag { from: Point, to: Point }

pub type Presses { by_pointer: Map<Int, Press> = Map() }

pub fn Presses.new() -> Presses { Presses {} }

// If the pointer is down already, then its release was lost, as it is under a context menu.
pub fn Presses.land(edit self, pointer: Int, from: Point) {
  @by_pointer[pointer] = Press { from, phase: :resting }
}

pub fn Presses.land_and_wait(edit self, pointer: Int, from: Point, tap: Tap?) {
  @by_pointer[pointer] = Press { from, phase: :waiting(tap is not some(:slide(_))), tap }
}

// The first press to move keeps the sheet, so that others are free to tap.
pub fn Presses.move(edit self, pointer: Int, to: Point, units_a_pixel: F64) {
  is_sheet_free = @drag() is none
  if edit @by_pointer.get(pointer) is some(press) {
    is_drag = (to.x - press.from.x).hypot(to.y - press.from.y) > slack_pixels * units_a_pixel
    match press.phase {
      :waiting(_) if is_drag => press.phase = :refused
      :resting if is_drag and is_sheet_free => press.phase = :dragging(to)
      :dragging(_) => press.phase = :dragging(to)
      else => {}
    }
  }
}

// The slider doesn't say which pointer moved it, so a finger that's held back there is given the
// move. Returns false if there's none.
pub fn Presses.hold_back_slide(edit self, percent: Percent) -> Bool {
  for _, edit press in @by_pointer {
    if press.is_on_slider() {
      press.tap = Tap.slide(percent)
      return true
    }
  }

  false
}

// One finger's lifting allows the sound for them all. Returns the taps that were waiting.
pub fn Presses.end_wait(edit self) -> List<Tap> {
  var taps = List<Tap>()
  for _, edit press in @by_pointer {
    :waiting(has_hold) = press.phase else continue
    if press.tap.take() is some(tap) { taps.push(tap) }
    if has_hold { press.phase = :resting }
  }

  @by_pointer.retain((_, press) => not press.is_held_back())
  taps
}

pub fn Presses.drop(edit self, pointer: Int) { _ = @by_pointer.swap_remove(pointer) }

// No press has hold of the sheet any more, though a waiting one will still tap.
pub fn Presses.let_go(edit self) {
  @by_pointer.retain((_, press) => press.is_held_back())
  for _, edit press in @by_pointer {
    if press.phase is :waiting(_) { press.phase = :waiting(false) }
  }
}

pub fn Presses.refuse_waiting(edit self) {
  for _, edit press in @by_pointer {
    if press.phase is :waiting(_) { press.phase = :refused }
  }
}

pub fn Presses.drag(self) -> Drag? {
  for _, press in @by_pointer {
    if press.phase is :dragging(to) { return Drag { from: press.from, to } }
  }

  none
}

pub fn Presses.is_on_slider(self, pointer: Int) -> Bool {
  @by_pointer.get(pointer) is some(press) and press.is_on_slider()
}

pub fn Presses.any_has_hold(self) -> Bool {
  @by_pointer.any((_, press) => press.phase is :waiting(true) | :resting | :dragging(_))
}

pub fn Presses.any_is_held_back(self) -> Bool {
  @by_pointer.any((_, press) => press.is_held_back())
}

pub fn Presses.any_is_refused(self) -> Bool {
  @by_pointer.any((_, press) => press.phase is :refused)
}
