// How the page names and measures things.
import ./rules/geometry { Point }
import ./rules/scene { Light, Piece, Scene }

pub fn in_centimeters(millimeters: Int) -> Text {
  (F64(millimeters) / 10.0).to_fixed(if millimeters % 10 == 0 { 0 } else { 1 })
}

pub fn centimeters(millimeters: Int) -> Text { "{in_centimeters(millimeters)} cm" }

expect [0, 5, 120, 125].map(centimeters) == ["0 cm", "0.5 cm", "12 cm", "12.5 cm"]

pub fn width(millimeters: Int, is_cut_short: Bool) -> Text {
  if is_cut_short { "{centimeters(millimeters)} or more" } else { centimeters(millimeters) }
}

pub fn name_of(piece: Piece, set: Scene) -> Text {
  match piece {
    :light => name_of_light(set.light)
    :camera => "Camera"
    :card(shade) => shade.label
  }
}

pub fn name_of_light(light: Light) -> Text {
  if light.is_lamp() { "Lamp" } else { "Window" }
}

pub fn light_in_shot(set: Scene) -> Text {
  "The {name_of(:light, set).lower_ascii()} is between the camera and the soup."
}

pub fn side_of(x: Int) -> Text {
  if x == 0 { return "center" }
  "{centimeters(x.abs())} {if x < 0 { "left" } else { "right" }}"
}

pub fn place_of(at: Point) -> Text { "{side_of(at.x)}, {centimeters(at.y)} up" }
