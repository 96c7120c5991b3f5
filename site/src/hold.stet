// How the player is holding the sheet. A drag, the arrow keys and the slider can all act at once,
// and they add up to one pose.
import ./picture/outline { stage_width }
import ./presses { Percent, Presses }
import ./steel/hands { Pose, stretch_of }

// How far a drag goes for a full bend and a full lift, in the stage's units.
const bending_travel = 150.0
const lifting_travel = 90.0

pub table Arrow | key: Str     | bend: F64 | lift: F64 {
  left          | "ArrowLeft"  | -1.0      | 0.0
  right         | "ArrowRight" | 1.0       | 0.0
  up            | "ArrowUp"    | 0.0       | 0.7
  down          | "ArrowDown"  | 0.0       | -0.7
}

pub type Hold {
  pub presses: Presses = Presses(),
  arrows: Set<Arrow> = Set(),

  // The keys that haven't gone down since the last hush, though they may still be repeating.
  hushed_arrows: Set<Arrow> = Set(),
  pub readonly slider: Percent = 0,
}

pub fn Hold.new() -> Hold { Hold {} }

pub fn Hold.press_arrow(edit self, arrow: Arrow) { @arrows.add(arrow) }

pub fn Hold.release_arrow(edit self, arrow: Arrow) { @arrows.swap_remove(arrow) }

pub fn Hold.slide_to(edit self, percent: Percent) {
  if not @presses.hold_back_slide(percent) { @slider = percent }
}

// The slider stays where it was put.
pub fn Hold.let_go(edit self) {
  @presses.let_go()
  @arrows.clear()
}

pub fn Hold.hush(edit self) {
  @let_go()
  @presses.refuse_waiting()
  @hushed_arrows = Set.of(Arrow.all)
}

// Returns false for the repeat of a key that's been down since before a hush.
pub fn Hold.heed_key(edit self, arrow: Arrow, is_repeat: Bool) -> Bool {
  if not is_repeat { @hushed_arrows.swap_remove(arrow) }
  not @hushed_arrows.has(arrow)
}

pub fn Hold.pose(self) -> Pose {
  var bend = F64(@slider) / 100.0, lift = 0.0
  for arrow in @arrows {
    bend += arrow.bend
    lift += arrow.lift
  }

  if @presses.drag() is some(drag) {
    // From either side, pushing toward the middle arches the sheet.
    inward = if drag.from.x < stage_width / 2.0 { 1.0 } else { -1.0 }
    bend += inward * (drag.to.x - drag.from.x) / bending_travel
    lift += (drag.from.y - drag.to.y) / lifting_travel
  }

  Pose { bend: stretch_of(bend), lift: stretch_of(lift) }
}
