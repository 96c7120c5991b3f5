// How the player is holding the sheet. A drag, the arrow keys and the slider can all act at once,
// and they add up to one pose.
import ./picture/outline { Point, stage_width }
import ./steel/hands { Pose, stretch_of }

// How far a drag goes for a full bend and a full lift, in the stage's units.
const bending_travel = 150.0
const lifting_travel = 90.0

// A press that slips by no more than this is only a tap. It's in the screen's pixels, since a
// finger is no steadier on a small stage.
pub const slack_pixels = 10.0

pub table Arrow | key: Str     | bend: F64 | lift: F64 {
  left          | "ArrowLeft"  | -1.0      | 0.0
  right         | "ArrowRight" | 1.0       | 0.0
  up            | "ArrowUp"    | 0.0       | 0.7
  down          | "ArrowDown"  | 0.0       | -0.7
}

pub type Percent = Int where -100 <= it <= 100

data Drag { pointer: Int, from: Point, to: Point }

pub type Hold {
  // Where each pointer that's down was pressed. One of them may be dragging.
  presses: Map<Int, Point> = Map(),
  drag: Drag? = none,
  arrows: Set<Arrow> = Set(),

  // The keys that haven't gone down since the last hush, though they may still be repeating.
  hushed_arrows: Set<Arrow> = Set(),
  pub slider: Percent = 0,
}

pub fn Hold.new() -> Hold { Hold {} }

pub fn Hold.is_dragging(self) -> Bool { not @presses.is_empty() }

// If the pointer is down already, then its release was lost, as it is under a context menu.
pub fn Hold.grab(edit self, pointer: Int, point: Point) {
  @drop(pointer)
  @presses[pointer] = point
}

// The first finger to move keeps hold, so that others are free to tap.
pub fn Hold.drag_to(edit self, pointer: Int, point: Point, units_a_pixel: F64) {
  from = @presses.get(pointer) else return
  has_moved = (point.x - from.x).hypot(point.y - from.y) > slack_pixels * units_a_pixel
  if @drag?.pointer == pointer or @drag is none and has_moved {
    @drag = Drag { pointer, from, to: point }
  }
}

pub fn Hold.drop(edit self, pointer: Int) {
  _ = @presses.swap_remove(pointer)
  if @drag?.pointer == pointer { @drag = none }
}

pub fn Hold.press(edit self, arrow: Arrow) { @arrows.add(arrow) }

pub fn Hold.release(edit self, arrow: Arrow) { @arrows.swap_remove(arrow) }

// The slider stays where it was put.
pub fn Hold.let_go(edit self) {
  self = Hold { slider: @slider, hushed_arrows: @hushed_arrows }
}

pub fn Hold.hush(edit self) {
  @let_go()
  @hushed_arrows = Set.of(Arrow.all)
}

// Returns false for the repeat of a key that's been down since before a hush.
pub fn Hold.heed_key(edit self, arrow: Arrow, is_repeat: Bool) -> Bool {
  if not is_repeat { @hushed_arrows.swap_remove(arrow) }
  not @hushed_arrows.has(arrow)
}

pub fn Hold.pose(self) -> Pose {
  var bend = F64(@slider) / 100.0, lift = 0.0
  for arrow in @arrows {
    bend += arrow.bend
    lift += arrow.lift
  }

  if @drag is some(drag) {
    // From either side, pushing toward the middle arches the sheet.
    inward = if drag.from.x < stage_width / 2.0 { 1.0 } else { -1.0 }
    bend += inward * (drag.to.x - drag.from.x) / bending_travel
    lift += (drag.from.y - drag.to.y) / lifting_travel
  }

  Pose { bend: stretch_of(bend), lift: stretch_of(lift) }
}
