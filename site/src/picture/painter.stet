// Draws the sheet. It lights the paint while that's flat, and then bends the result a strip at a
// time.
import browser
import ../steel/glimpse { Glimpse }
import ./lamps { Lamps }
import ./outline { Outline, stage_height, stage_width, strip_count }
import ./paint { Pen, paint_height, paint_width, painted_panel, pen_of_size }
import ./shading { light_height, light_width, shade }
import ./surface { Surface }

pub type Painter {
  paint: OffscreenCanvas,
  lamps: Lamps,
  light: ImageData,
  light_pen: Pen,
  flat_pen: Pen,
}

pub fn Painter.new() -> Painter {
  Painter {
    paint: painted_panel(),
    lamps: Lamps(),
    light: ImageData(light_width, light_height),
    light_pen: pen_of_size(F64(light_width), F64(light_height)),
    flat_pen: pen_of_size(paint_width, paint_height),
  }
}

// Waits until the browser gives back one of the painter's canvases, without what was on it.
pub fn Painter.next_wiping(self) -> Event {
  await race(
    () => await @paint.next_contextrestored(),
    () => await @light_pen.canvas.next_contextrestored(),
    () => await @flat_pen.canvas.next_contextrestored(),
  )
}

pub fn Painter.draw(self, canvas: HTMLCanvasElement, surface: Surface, glimpse: Glimpse) {
  // The sheet takes up about three quarters of the stage, and more pixels than that are wasted.
  @light_paint(min(0.75 * F64(canvas.width), paint_width).ceil(), surface, glimpse)
  pen = canvas.get_context("2d") else return
  outline = surface.outline(glimpse)
  pen.reset()
  pen.scale(F64(canvas.width) / stage_width, F64(canvas.height) / stage_height)
  draw_strips(pen, @flat_pen.canvas, outline)
  trim_to(pen, outline)
}

fn Painter.light_paint(self, width: F64, surface: Surface, glimpse: Glimpse) {
  flat = @flat_pen.canvas
  if F64(flat.width) != width {
    flat.width = width
    flat.height = (width * paint_height / paint_width).ceil()
  }

  @light.data.update((edit pixels) => shade(surface, glimpse, @lamps, edit pixels))
  @light_pen.put_image_data(@light, 0, 0)
  for layer in [@paint, @light_pen.canvas] {
    @flat_pen.draw_image(layer, 0, 0, flat.width, flat.height)
  }
}

// Each strip runs a little under the next and past the outline, so that no gap can show.
fn draw_strips(pen: CanvasRenderingContext2D, flat: OffscreenCanvas, outline: Outline) {
  width = F64(flat.width) / F64(strip_count)
  for i in 0..strip_count {
    (left, right) = (outline.columns[i], outline.columns[i + 1])
    height = (left.bottom - left.top + right.bottom - right.top) / 2.0 + 3.0
    middle = (left.top + left.bottom) / 2.0
    drop = (right.top + right.bottom) / 2.0 - middle
    pen.save()
    pen.transform(right.x - left.x, drop, 0, height, left.x, middle)
    pen.draw_image(flat, F64(i) * width, 0, 1.5 * width, flat.height, 0, -0.5, 1.5, 1)
    pen.restore()
  }
}

fn trim_to(pen: CanvasRenderingContext2D, outline: Outline) {
  pen.begin_path()
  for column in outline.columns { pen.line_to(column.x, column.top) }
  for column in reverse outline.columns { pen.line_to(column.x, column.bottom) }
  pen.global_composite_operation = :destination_in
  pen.fill()
}
