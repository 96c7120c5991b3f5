import ../steel/hands { full_stretch }

pub fn still_outline(pose: Pose) -> Outline {
  edge = List.filled(strip_count + 1, 0.0)
  Outline.of(pose, edge, edge)
}

test "a flat sheet is a rectangle in the middle of the stage" {
  outline = still_outline(Pose { bend: -full_stretch })
  expect outline.point_of(Spot { x: 0, y: 0 }) == Point { x: 158.75, y: 102.5 }
  expect outline.point_of(Spot { x: 1000, y: 1000 }) == Point { x: 841.25, y: 557.5 }
}

test "arching draws the edges in" {
  expect still_outline(Pose { bend: full_stretch }).columns[0].x > 220.0
}

test "a spot is found where it's drawn, however the sheet is held" (pose: Pose, spot: Spot) {
  outline = still_outline(pose)
  point = outline.point_of(spot)
  expect 0.0 < point.x < stage_width and 0.0 < point.y < stage_height

  // The right edge itself counts as beyond the sheet.
  expect outline.spot_at(point) == (if spot.x == 1000 { none } else { some(spot) })
}

test "a point off the sheet is no spot" {
  (x, y) = each((100.0, 330.0), (900.0, 330.0), (500.0, 60.0), (500.0, 640.0))
  expect still_outline(Pose {}).spot_at(Point { x, y }) is none
}

test "lifting the hands raises the sheet" {
  expect still_outline(Pose { bend: -full_stretch, lift: full_stretch }).columns[0].top == 47.5
}
