// What the player is doing, and the touches that it comes to.
import ./hold { Arrow, Hold }
import ./picture/outline { Point }
import ./presses { Percent, Tap }
import ./remote
import ./speakers
import ./steel/cue { Cue }
import ./steel/spot { Spot }

pub type Tool = knuckle | hammer

// The hammer's latest swing, and how many there have been.
pub data Swing { spot: Spot, count: Int }

const middle = Spot { x: 500, y: 500 }

// This is fine enough to land on any dent's dome.
const aiming_step = 50

pub var hold = Hold()
pub var tool = Tool.knuckle
pub var swing: Swing? = none

// Where the keyboard is aiming, once it has been used to.
pub var aim: Spot? = none

pub fn pick_up(tool: Tool) { @tool = tool }

pub fn strike(spot: Spot) {
  match @tool {
    :knuckle => remote.send(:tap(spot))
    :hammer => {
      remote.send(:hammer(spot))
      if remote.status.accepts_touches() {
        @swing = Swing { spot, count: (@swing?.count else 0) + 1 }
      }
    }
  }
}

pub fn move_aim(arrow: Arrow) {
  Spot { x, y } = (@aim else middle)
  @aim = match arrow {
    :left => Spot { x: max(x - aiming_step, 0), y }
    :right => Spot { x: min(x + aiming_step, 1000), y }
    :up => Spot { x, y: max(y - aiming_step, 0) }
    :down => Spot { x, y: min(y + aiming_step, 1000) }
  }
}

pub fn strike_at_aim() { strike(@aim else middle) }

pub fn can_perform(cue: Cue) -> Bool { cue != :pop or not remote.glimpse.dents.is_empty() }

// Giving the hands back to the player stops a cue, and lets the sheet ring on.
pub fn start_or_stop(cue: Cue) {
  remote.send(if remote.glimpse.cue == cue { :move(@hold.pose()) } else { :perform(cue) })
}

fn change_hold(change: fn(edit Hold)) {
  before = @hold.pose()
  change(edit @hold)
  if @hold.pose() != before { remote.send(:move(@hold.pose())) }
}

// A pen counts as a finger.
fn is_finger(event: PointerEvent) -> Bool { event.touch or event.pen }

fn on_screen(event: PointerEvent) -> Point { Point { x: event.client_x, y: event.client_y } }

// A press lands, moves and lifts through the functions that follow. presses.stet has its rules.
pub fn land_on_sheet(event: PointerEvent, point: Point, spot: Spot?) {
  speakers.wake()
  if is_finger(event) and speakers.is_waiting_for_a_lift() {
    tap = spot.map(it => Tap.strike(it))
    change_hold((edit it) => it.presses.land_and_wait(event.id, point, tap))
  } else {
    if spot is some(struck) { strike(struck) }
    change_hold((edit it) => it.presses.land(event.id, point))
  }
}

// The browser works the slider, so a press there is only followed if it has to wait.
pub fn land_on_slider(event: PointerEvent) {
  if not is_finger(event) { return }
  speakers.wake()
  if speakers.is_waiting_for_a_lift() {
    tap = Tap.slide(@hold.slider)
    change_hold((edit it) => it.presses.land_and_wait(event.id, on_screen(event), tap))
  }
}

pub fn move(pointer: Int, point: Point, units_a_pixel: F64) {
  change_hold((edit it) => it.presses.move(pointer, point, units_a_pixel))
}

pub fn move_on_slider(event: PointerEvent) {
  if @hold.presses.is_on_slider(event.id) { move(event.id, on_screen(event), 1.0) }
}

pub fn lift(pointer: Int) {
  end_wait()
  drop(pointer)
}

// A lift anywhere on the page allows the sound.
pub fn end_wait() {
  if not @hold.presses.any_is_held_back() { return }
  speakers.wake()
  for tap in @hold.presses.end_wait() {
    match tap {
      :strike(spot) => strike(spot)
      :slide(percent) => slide_to(percent)
    }
  }
}

// The press has been lifted, or the browser has canceled it.
pub fn drop(pointer: Int) {
  speakers.wake()
  change_hold((edit it) => it.presses.drop(pointer))
}

// A move would lift the hush, so the hands let go first.
pub fn hush() {
  before = @hold.pose()
  @hold.hush()
  if @hold.pose() != before { remote.give_order(:let_go(@hold.pose())) }
  remote.send(:hush)
}

pub fn heed_key(arrow: Arrow, is_repeat: Bool) -> Bool { @hold.heed_key(arrow, is_repeat) }

pub fn press_arrow(arrow: Arrow) { change_hold((edit it) => it.press_arrow(arrow)) }

pub fn release_arrow(arrow: Arrow) { change_hold((edit it) => it.release_arrow(arrow)) }

pub fn slide_to(percent: Percent) { change_hold((edit it) => it.slide_to(percent)) }

// A key or a button that's let go in another window is never reported. A hidden tab keeps its hold
// until it's shown again.
task let_go_on_leaving {
  loop {
    await Window.wait_for(["blur"])
    _ = await Window.next_frame()
    change_hold((edit it) => it.let_go())
  }
}
