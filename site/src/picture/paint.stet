// The panel's worn paint, laid out flat and without any light on it.
import browser
import math { tau }
import random { Rng }
import ./shading { hoops }

pub const paint_width = 1440.0
pub const paint_height = 960.0

const red = "#d23c20"
const cream = "#ecdcb4"
const ink = "#23282e"

pub type Pen = OffscreenCanvasRenderingContext2D

pub fn pen_of_size(width: F64, height: F64) -> Pen {
  OffscreenCanvas(width, height).get_context("2d") else panic("a new canvas has a 2D context")
}

pub fn painted_panel() -> OffscreenCanvas {
  pen = pen_of_size(paint_width, paint_height)

  // A fixed seed makes it the same old drum at every visit.
  var rng = random.new(55)
  pen.fill_style = red
  pen.fill_rect(0, 0, paint_width, paint_height)
  pen.fill_style = cream
  pen.fill_rect(
    0,
    hoops[0] * paint_height + 34.0,
    paint_width,
    (hoops[1] - hoops[0]) * paint_height - 68.0,
  )
  draw_lettering(pen)
  draw_stains(pen, edit rng)
  draw_scratches(pen, edit rng)
  draw_rust(pen, edit rng)
  draw_cut_edges(pen)
  pen.canvas
}

fn draw_lettering(pen: Pen) {
  pen.text_align = :center
  write(pen, "TEMPEST", 210, ink, 522.0, 940.0)
  write(pen, "HEAVY  DUTY  MOTOR  OIL", 50, red, 596.0, 900.0)
  write(pen, "55 U.S. GAL  ·  208 L", 46, cream, 850.0, 600.0)
  write(pen, "SAE 40", 76, cream, 180.0, 400.0)
}

fn write(pen: Pen, words: Str, size: Int, color: Str, baseline: F64, widest: F64) {
  pen.font = "900 {size}px 'Arial Black', Arial, sans-serif"
  pen.fill_style = color
  pen.fill_text(words, paint_width / 2.0, baseline, widest)
}

// Oil and rain have run down from the top.
fn draw_stains(pen: Pen, edit rng: Rng) {
  for _ in 0..170 {
    top = if rng.chance(0.5) { 0.0 } else { hoops[rng.below(2)] * paint_height }
    length = 40.0 + 320.0 * rng.float()
    stain = pen.create_linear_gradient(0, top, 0, top + length)
    stain.add_color_stop(0, "rgb(60 25 10 / {0.13 * rng.float()})")
    stain.add_color_stop(1, "rgb(60 25 10 / 0)")
    pen.fill_style = stain
    pen.fill_rect(paint_width * rng.float(), top, 2.0 + 26.0 * rng.float().powi(2), length)
  }
}

fn draw_scratches(pen: Pen, edit rng: Rng) {
  for _ in 0..150 {
    (x, y) = (paint_width * rng.float(), paint_height * rng.float())
    (length, angle) = (12.0 + 170.0 * rng.float().powi(3), 0.4 * rng.normal())
    pen.stroke_style = "rgb(226 222 214 / {0.1 + 0.4 * rng.float()})"
    pen.line_width = 0.6 + rng.float()
    pen.begin_path()
    pen.move_to(x, y)
    pen.line_to(x + length * angle.cos(), y + length * angle.sin())
    pen.stroke()
  }
}

// The paint has gone first along the hoops, which the drum was rolled on, and at the edges.
fn draw_rust(pen: Pen, edit rng: Rng) {
  worn_lines = [0.0, hoops[0], hoops[1], 1.0]
  for patch in 0..110 {
    down = if patch % 6 == 0 { rng.float() } else { worn_lines[rng.below(4)] }
    (x, y, size) =
      (paint_width * rng.float(), paint_height * down, 3.0 + 24.0 * rng.float().powi(3))
    for _ in 0..(7.0 * size).to_int_clamped(0, 200) {
      pen.fill_style = ["#4a2313b0", "#7a3a17a0", "#a85a2070", "#55585c90"][rng.below(4)]
      pen.begin_path()
      pen.arc(
        x + 1.6 * size * rng.normal(),
        y + 0.45 * size * rng.normal(),
        0.6 + 3.4 * rng.float().powi(2),
        0,
        tau,
      )
      pen.fill()
    }
  }
}

// The torch scorched the paint, and the grinder then left bare steel.
fn draw_cut_edges(pen: Pen) {
  pen.shadow_color = "#1c0d06"
  pen.shadow_blur = 36
  pen.stroke_style = "#b9bfc6"
  pen.line_width = 18
  for _ in 0..2 { pen.stroke_rect(0, 0, paint_width, paint_height) }
}
