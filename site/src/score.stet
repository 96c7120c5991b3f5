// The score, on which the sheet's tones are written as they sound.
import browser
import ./picture/paint { pen_of_size }
import ./picture/trace { depth_of, trace_height, trace_of }
import ./remote
import ./steel/listening { sound_of }

const score_width = 1000
const milliseconds_a_pixel = 8.0

var is_blank = true

// The paper only moves while there's a sound, so the last one stays to be read.
fn write_score(canvas: HTMLCanvasElement) {
  pen = canvas.get_context("2d") else return
  column = pen_of_size(1.0, F64(trace_height))
  var position = 0.0
  loop {
    now = ((await Window.next_frame()) / milliseconds_a_pixel).floor()
    pixels = min(now - position, 60.0)
    position = now
    if pixels == 0.0 or sound_of(remote.glimpse) is :silence | :fading { continue }
    @is_blank = false
    column.put_image_data(ImageData(Uint8ClampedArray(trace_of(remote.glimpse)), 1), 0, 0)
    pen.global_composite_operation = :copy_value
    pen.draw_image(canvas, -pixels, 0)
    pen.global_composite_operation = :source_over
    pen.draw_image(column.canvas, F64(score_width) - pixels, 0, pixels, trace_height)
  }
}

pub view Score() {
  <div class="score">
    <canvas
      width="{score_width}"
      height="{trace_height}"
      role="img"
      aria-label="The sheet’s tones over the last eight seconds of sound"
      on.mount={await write_score(element)}
    ></canvas>
    <Rule hertz={10_000.0}>"10 kHz"</Rule>
    <Rule hertz={1000.0}>"1 kHz"</Rule>
    <Rule hertz={100.0}>"100 Hz"</Rule>
    if @is_blank { <p>"The sheet’s tones are written here as you play."</p> }
  </div>
}

view Rule(hertz: F64, children: view()) {
  <div class="rule" aria-hidden="true" style.top="{100.0 * depth_of(hertz)}%">
    <span>children()</span>
  </div>
}
