const start = Point { x: 150.0, y: 300.0 }
const far = Point { x: 225.0, y: 300.0 }
const strike = Tap.strike(Spot { x: 400, y: 300 })

fn waiting_to(tap: Tap) -> Presses {
  var presses = Presses()
  presses.land_and_wait(1, start, tap)
  presses
}

test "a waiting finger that only slips taps once, and can then drag from where it landed" {
  var presses = waiting_to(strike)
  presses.move(1, Point { x: 160.0, y: 300.0 }, 1.0)
  expect presses.any_has_hold() and not presses.any_is_refused()
  expect presses.end_wait() == [strike] and presses.end_wait() == []
  presses.move(1, far, 1.0)
  expect presses.drag() == Drag { from: start, to: far }
}

test "a waiting finger that drags or is hushed does nothing more, and another still taps" {
  var presses = waiting_to(strike)
  if each(true, false) { presses.move(1, far, 1.0) } else { presses.refuse_waiting() }
  expect presses.any_is_refused() and not presses.any_has_hold()
  presses.land_and_wait(2, far, Tap.slide(40))
  expect presses.end_wait() == [:slide(40)] and not presses.any_is_refused()
  presses.move(1, far, 1.0)
  expect presses.drag() is none
}

test "a waiting finger that has had to let go still taps, but can't drag" {
  var presses = waiting_to(strike)
  presses.let_go()
  expect presses.end_wait() == [strike]
  presses.move(1, far, 1.0)
  expect presses.drag() is none
}

test "a waiting finger that's canceled never taps" {
  var presses = waiting_to(strike)
  presses.drop(1)
  expect presses.end_wait() == []
}

test "the slider's moves are held back just while a finger waits there, or has been refused" {
  var presses = waiting_to(:slide(0))
  is_refused = each(false, true)
  if is_refused { presses.move(1, far, 1.0) }
  expect presses.hold_back_slide(85) and not presses.any_has_hold()
  expect presses.end_wait() == (if is_refused { [] } else { [:slide(85)] })
  expect not presses.hold_back_slide(90) and presses == Presses()

  var on_sheet = waiting_to(strike)
  expect not on_sheet.hold_back_slide(85)
}
