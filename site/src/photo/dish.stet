// The colors of the table, the bowl and the soup, as they'd look in perfectly even light.
import browser
import random
import ../painting { Pen }
import ../rules/bowl
import ../rules/geometry { Point }
import ../rules/vector { Vector }
import ./lens

const basil = "M2 -2 C-6 -26 -30 -30 -44 -22 C-38 -2 -16 6 2 -2Z M5 -3 C0 -24 14 -42 32 -44 C36 -24 24 -6 5 -3Z M4 1 C-10 10 -8 28 2 36 C14 26 16 10 4 1Z"
const veins = "M2 -2 Q-18 -16 -38 -20 M5 -3 Q16 -24 29 -39 M4 1 Q2 16 2 31"
const croutons = "M38 6 l19 -5 l5 18 l-19 6Z M22 40 l16 -9 l9 15 l-16 10Z M52 -28 l17 5 l-5 17 l-17 -5Z M-52 14 l17 3 l-3 17 l-17 -3Z"

// The garnish is dry, so it doesn't mirror the light.
pub const garnish = "{basil} {croutons}"

pub fn paint(pen: Pen, camera: Point) {
  lens.draw_at_height(pen, camera, 0.0)
  paint_table(pen)
  paint_napkin(pen)
  paint_bowl(pen, camera)
  lens.clip_to_soup(pen, camera)
  paint_soup(pen)
  paint_cream(pen)
  scatter(pen, "rgb(255 190 60 / 0.7)", 26, 3.6)
  scatter(pen, "#4a2012", 70, 1.0)
  paint_garnish(pen)
  pen.restore()
}

fn paint_table(pen: Pen) {
  pen.fill_style = "#c9a071"
  painting.flood(pen, :source_over)
  var grain = random.new(7)
  for x in -248..248 by 4 {
    pen.fill_style = "rgb(110 66 30 / {(grain.float() * 0.2).to_fixed(2)})"
    pen.fill_rect(x, -3000, 0.6 + grain.float() * 4.0, 6000)
  }

  pen.fill_style = "#7d5733"
  for x in -185..248 by 125 { pen.fill_rect(x, -3000, 1.6, 6000) }
}

fn paint_napkin(pen: Pen) {
  pen.rotate(0.2)
  pen.fill_style = "#ece7dc"
  pen.fill_rect(-165, -270, 320, 600)
  pen.fill_style = "#7793ad"
  for (x, width) in [(-148, 9), (-134, 3), (121, 3), (129, 9)] {
    pen.fill_rect(x, -270, width, 600)
  }
}

fn paint_bowl(pen: Pen, camera: Point) {
  for ring in lens.rings() {
    lens.begin_disk(pen, camera, ring.x, ring.y)
    pen.fill_style = if ring.y < F64(bowl.height) { "#a9d3d6" } else { "#fffdf7" }
    pen.fill()
  }

  lens.begin_opening(pen, camera)
  pen.fill_style = "#f3e9d8"
  pen.fill()
}

fn paint_soup(pen: Pen) {
  tomato = pen.create_radial_gradient(0, 0, 0, 0, 0, bowl.soup_radius)
  for (offset, color) in [(0.0, "#f4692c"), (0.93, "#df4a1c"), (1.0, "#f08a3c")] {
    tomato.add_color_stop(offset, color)
  }

  pen.fill_style = tomato
  painting.flood(pen, :source_over)
}

// A spiral that swells and thins, as cream does when it's poured by hand.
fn paint_cream(pen: Pen) {
  edge = List.filled_by(120, i => cream_edge(F64(i) / 119.0, 1.0))
    + List.filled_by(120, i => cream_edge(1.0 - F64(i) / 119.0, -1.0))
  pen.begin_path()
  painting.add_polygon(pen, edge)
  pen.fill_style = "#ffd9a8"
  pen.fill()
}

fn cream_edge(progress: F64, side: F64) -> Vector {
  angle = progress * 13.0
  half_width = (progress * (1.0 - progress)).sqrt() * (5.0 + 3.5 * (angle * 1.7).sin())
  radius = 24.0 + 68.0 * progress + 2.5 * (angle * 2.6).sin() + side * half_width
  Vector(angle.cos(), angle.sin()) * radius
}

// The seed is fixed, so the specks stay where they are from one picture to the next.
fn scatter(pen: Pen, color: Str, count: u8, largest: F64) {
  var chance = random.new(count)
  pen.begin_path()
  for _ in 0..count {
    at = Vector(chance.float() - 0.5, chance.float() - 0.5) * 180.0
    lens.add_circle(pen, at, largest * (0.4 + 0.6 * chance.float()))
  }

  pen.fill_style = color
  pen.fill()
}

fn paint_garnish(pen: Pen) {
  pen.line_join = :round
  for (shape, inside, edge, width) in [
    (croutons, "#f6cd7f", "#b9752e", 2.6),
    (basil, "#4f9a36", "#2c6420", 1.2),
    (veins, "transparent", "#9bcf72", 0.9),
  ] {
    path = Path2D(shape)
    pen.fill_style = inside
    pen.stroke_style = edge
    pen.line_width = width
    pen.fill(path)
    pen.stroke(path)
  }
}
