// What the player is doing, and the touches that it comes to.
import ./hold { Arrow, Hold, Percent }
import ./picture/outline { Point }
import ./player

pub var hold = Hold()

fn change_hold(change: fn(edit Hold)) {
  before = @hold.pose()
  change(edit @hold)
  if @hold.pose() != before { player.send(:move(@hold.pose())) }
}

pub fn grab(pointer: Int, point: Point) {
  player.wake()
  change_hold((edit it) => it.grab(pointer, point))
}

pub fn drag_to(pointer: Int, point: Point) { change_hold((edit it) => it.drag_to(pointer, point)) }

pub fn drop(pointer: Int) {
  player.wake()
  change_hold((edit it) => it.drop(pointer))
}

pub fn press(arrow: Arrow) { change_hold((edit it) => it.press(arrow)) }

pub fn release(arrow: Arrow) { change_hold((edit it) => it.release(arrow)) }

pub fn slide_to(percent: Percent) { change_hold((edit it) => it.slider = percent) }

// A key or a button that's let go in another window is never reported.
task let_go_on_leaving {
  loop {
    await Window.wait_for(["blur"])
    change_hold((edit it) => it.let_go())
  }
}
