// What the player is doing, and the touches that it comes to.
import ./first_touch
import ./hold { Arrow, Hold, Percent }
import ./picture/outline { Point }
import ./remote
import ./speakers
import ./steel/cue { Cue }
import ./steel/spot { Spot }

pub type Tool = knuckle | hammer

// The hammer's latest swing, and how many there have been.
pub data Swing { spot: Spot, count: Int }

const middle = Spot { x: 500, y: 500 }

// This is fine enough to land on any dent's dome.
const aiming_step = 50

pub var hold = Hold()
pub var tool = Tool.knuckle
pub var swing: Swing? = none

// Where the keyboard is aiming, once it has been used to.
pub var aim: Spot? = none

pub fn pick_up(tool: Tool) { @tool = tool }

pub fn strike(spot: Spot) {
  match @tool {
    :knuckle => remote.send(:tap(spot))
    :hammer => {
      remote.send(:hammer(spot))
      if remote.status.takes_touches() {
        @swing = Swing { spot, count: (@swing?.count else 0) + 1 }
      }
    }
  }
}

pub fn move_aim(arrow: Arrow) {
  Spot { x, y } = (@aim else middle)
  @aim = match arrow {
    :left => Spot { x: max(x - aiming_step, 0), y }
    :right => Spot { x: min(x + aiming_step, 1000), y }
    :up => Spot { x, y: max(y - aiming_step, 0) }
    :down => Spot { x, y: min(y + aiming_step, 1000) }
  }
}

pub fn strike_at_aim() { strike(@aim else middle) }

pub fn can_perform(cue: Cue) -> Bool { cue != :pop or not remote.glimpse.dents.is_empty() }

// Giving the hands back to the player stops a cue, and lets the sheet ring on.
pub fn start_or_stop(cue: Cue) {
  remote.send(if remote.glimpse.cue == cue { :move(@hold.pose()) } else { :perform(cue) })
}

fn change_hold(change: fn(edit Hold)) {
  before = @hold.pose()
  change(edit @hold)
  if @hold.pose() != before { remote.send(:move(@hold.pose())) }
}

pub fn grab(pointer: Int, point: Point) {
  speakers.wake()
  change_hold((edit it) => it.grab(pointer, point))
}

pub fn drag_to(pointer: Int, point: Point, units_a_pixel: F64) {
  change_hold((edit it) => it.drag_to(pointer, point, units_a_pixel))
}

pub fn drop(pointer: Int) {
  speakers.wake()
  change_hold((edit it) => it.drop(pointer))
}

// A move would lift the hush, so the hands let go first.
pub fn hush() {
  first_touch.refuse_all()
  before = @hold.pose()
  @hold.hush()
  if @hold.pose() != before { remote.give_order(:let_go(@hold.pose())) }
  remote.send(:hush)
}

pub fn heed_key(arrow: Arrow, is_repeat: Bool) -> Bool { @hold.heed_key(arrow, is_repeat) }

pub fn press(arrow: Arrow) { change_hold((edit it) => it.press(arrow)) }

pub fn release(arrow: Arrow) { change_hold((edit it) => it.release(arrow)) }

pub fn slide_to(percent: Percent) { change_hold((edit it) => it.slider = percent) }

// A key or a button that's let go in another window is never reported. A hidden tab keeps its hold
// until it's shown again.
task let_go_on_leaving {
  loop {
    await Window.wait_for(["blur"])
    _ = await Window.next_frame()
    change_hold((edit it) => it.let_go())
  }
}
