import browser
import ./picture/painter { Painter }
import ./picture/surface { Surface }
import ./steel/instrument { Instrument }

fn show_sheet(canvas: HTMLCanvasElement) {
  painter = Painter()
  var surface = Surface(), instrument = Instrument()
  glimpse = instrument.next_frame([], 0)
  surface.follow(glimpse)
  painter.draw(canvas, surface, glimpse)
}

pub view Stage() {
  <div class="stage">
    <canvas
      width="1000"
      height="660"
      role="img"
      aria-label="A panel cut from an oil drum"
      on.mount={show_sheet(element)}
    ></canvas>
  </div>
}
