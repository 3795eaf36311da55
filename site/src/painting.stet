// What the canvases share.
import browser
import ./rules/vector { Vector }

pub type Pen = CanvasRenderingContext2D

// Returns a fresh pen for the canvas, which is wiped.
pub fn blank(canvas: HTMLCanvasElement) -> Pen? {
  pen = try canvas.get_context("2d")
  pen.reset()
  pen
}

pub fn add_polygon(pen: Pen, corners: [Vector]) {
  for i, at in corners {
    if i == 0 { pen.move_to(at.x, at.y) } else { pen.line_to(at.x, at.y) }
  }

  pen.close_path()
}

// Covers the whole canvas with the pen's fill.
pub fn flood(pen: Pen, blend: GlobalCompositeOperation) {
  pen.global_composite_operation = blend
  pen.fill_rect(-3000, -3000, 6000, 6000)
  pen.global_composite_operation = :source_over
}

// Paints a faint layer for each item, so that a pixel ends up as opaque as the share that cover it.
pub fn add_up<T>(pen: Pen, items: [T], paint_layer: fn(T)) {
  pen.save()
  pen.global_composite_operation = :lighter
  for item in items {
    pen.global_alpha = layer_opacity(items.size)
    pen.begin_path()
    paint_layer(item)
  }

  pen.restore()
}

// A canvas has 255 levels, so this rounds up, or the layers would add up to less than solid.
pub fn layer_opacity(layer_count: Int) -> F64 { F64(255.ceil_div(layer_count)) / 255.0 }

// A gradient with many stops is slow to paint, so there are none within an even stretch.
pub fn needs_stop<T: Equal + Copy>(levels: [T], i: Int) -> Bool {
  levels.get(i - 1) != levels[i] or levels.get(i + 1) != levels[i]
}
