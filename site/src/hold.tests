import ./picture/outline { Point }

fn dragged(from_x: F64, by_x: F64, by_y: F64) -> Hold {
  var hold = Hold()
  hold.presses.land(1, Point { x: from_x, y: 300.0 })
  hold.presses.move(1, Point { x: from_x + by_x, y: 300.0 + by_y }, 1.0)
  hold
}

test "pushing either edge in arches the sheet, and pulling it out flattens it" {
  expect dragged(150.0, 75.0, 0.0).pose() == Pose { bend: 50_000 }
  expect dragged(850.0, -75.0, 0.0).pose() == Pose { bend: 50_000 }
  expect dragged(850.0, 500.0, 0.0).pose() == Pose { bend: -100_000 }
}

test "dragging up lifts the sheet, and a slip of the mouse does nothing" {
  expect dragged(150.0, 0.0, -45.0).pose() == Pose { lift: 50_000 }
  expect dragged(150.0, 4.0, -4.0).pose() == Pose {}
}

test "a drag that comes back near its start still has hold" {
  var hold = dragged(150.0, 75.0, 0.0)
  hold.presses.move(1, Point { x: 153.0, y: 300.0 }, 1.0)
  expect hold.pose() == Pose { bend: 2000 }
}

test "a second finger neither moves the sheet nor drops it" {
  var hold = dragged(150.0, 75.0, 0.0)
  hold.presses.land(2, Point { x: 700.0, y: 100.0 })
  hold.presses.move(2, Point { x: 0.0, y: 0.0 }, 1.0)
  hold.presses.drop(2)
  expect hold.pose() == Pose { bend: 50_000 }
  hold.presses.drop(1)
  expect hold.pose() == Pose {}
}

test "when two fingers drag, the second takes over once the first lifts" {
  var hold = dragged(150.0, 75.0, 0.0)
  hold.presses.land(2, Point { x: 850.0, y: 300.0 })
  hold.presses.drop(1)
  hold.presses.move(2, Point { x: 820.0, y: 300.0 }, 1.0)
  expect hold.pose() == Pose { bend: 20_000 }
}

test "the drag, the keys and the slider add up, and letting go leaves just the slider" {
  var hold = dragged(150.0, 75.0, 0.0)
  hold.slide_to(20)
  hold.press_arrow(:left)
  hold.press_arrow(:left)
  hold.press_arrow(:up)
  expect hold.pose() == Pose { bend: -30_000, lift: 70_000 }
  hold.let_go()
  expect hold.pose() == Pose { bend: 20_000 }
}

test "a pointer whose release was lost starts afresh when it presses again" {
  var hold = dragged(150.0, 75.0, 0.0)
  hold.presses.land(1, Point { x: 700.0, y: 100.0 })
  expect hold.pose() == Pose {}
}

type OtherFinger = Int where 2 <= it <= 4
type Tapping = down(OtherFinger) | up(OtherFinger)

fn tap_along(edit hold: Hold, taps: [Tapping]) {
  for tap in taps {
    match tap {
      :down(finger) => hold.presses.land(finger, Point { x: 200.0 * F64(finger), y: 250.0 })
      :up(finger) => hold.presses.drop(finger)
    }
  }
}

test "a drag does the same whenever other fingers land and lift" (taps: [List<Tapping>; 4]) {
  var hold = Hold()
  tap_along(edit hold, taps[0])
  hold.presses.land(1, Point { x: 150.0, y: 300.0 })
  tap_along(edit hold, taps[1])
  hold.presses.move(1, Point { x: 225.0, y: 255.0 }, 1.0)
  tap_along(edit hold, taps[2])
  expect hold.pose() == dragged(150.0, 75.0, -45.0).pose()
  hold.presses.drop(1)
  tap_along(edit hold, taps[3])
  expect hold.pose() == Pose {}
}
