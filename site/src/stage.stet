// The stage, where the sheet is drawn and touched.
import browser
import ./gloves { Gloves }
import ./marks { Aim, DentMarks, Hammer }
import ./picture/outline { Outline, Point, stage_height, stage_width }
import ./picture/painter { Painter }
import ./picture/surface { Surface }
import ./playing
import ./remote
import ./steel/glimpse { Glimpse }

// Where the sheet was last drawn.
var outline: Outline? = none

// Beyond this many pixels across, the picture is slower to draw and no sharper.
const widest_canvas = 1800

// When the browser's graphics restart, every canvas comes back blank, and the painter's own do too.
fn show_sheet(canvas: HTMLCanvasElement) {
  loop {
    painter = Painter()
    _ = await race(
      () => await canvas.next_contextrestored(),
      () => await painter.next_wiping(),
      () => await keep_drawing(canvas, painter),
    )
  }
}

fn keep_drawing(canvas: HTMLCanvasElement, painter: Painter) -> never {
  var surface = Surface(), drawn: Glimpse? = none
  loop {
    if fit(canvas) or drawn != remote.glimpse {
      surface.follow(remote.glimpse)
      painter.draw(canvas, surface, remote.glimpse)
      @outline = surface.outline(remote.glimpse)
      drawn = remote.glimpse
    }

    _ = await Window.next_frame()
  }
}

// Returns true if the canvas had to be resized, which wipes it.
fn fit(canvas: HTMLCanvasElement) -> Bool {
  width = (F64(canvas.client_width) * window.device_pixel_ratio).to_int_clamped(1, widest_canvas)
  if canvas.width == width { return false }
  canvas.width = width
  canvas.height = (F64(width) * stage_height / stage_width).round()
  true
}

fn point_of(event: PointerEvent) -> Point {
  Point { x: event.x * stage_width / event.width, y: event.y * stage_height / event.height }
}

fn land(event: PointerEvent) {
  if event.button != 0 { return }

  // A press on a glove only takes hold.
  spot = if event.target_is_self { @outline?.spot_at(point_of(event)) } else { none }
  playing.land_on_sheet(event, point_of(event), spot)
}

pub view Stage() {
  <div
    id="stage"
    class="stage with-{playing.tool.name}"
    class.dragging={playing.hold.presses.any_has_hold()}
  >
    <canvas aria-hidden="true" on.mount={await show_sheet(element)}></canvas>
    <svg
      viewBox="0 0 {stage_width} {stage_height}"
      role="img"
      aria-label="A panel cut from an oil drum"
      on.pointerdown={land(event)}
      on.pointermove={playing.move(event.id, point_of(event), stage_width / event.width)}
      on.pointerup={playing.lift(event.id)}
      on.pointercancel={playing.drop(event.id)}
    >
      if @outline is some(outline) {
        <DentMarks key={remote.swaps} outline={outline} glimpse={remote.glimpse}/>
        <Gloves outline={outline}/>
        if playing.aim is some(aim) { <Aim point={outline.point_of(aim)}/> }
        if playing.swing is some(swing) {
          <Hammer key={swing.count} point={outline.point_of(swing.spot)}/>
        }
      }
    </svg>
  </div>
}
