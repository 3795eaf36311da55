// The set as it stands now, and the spot that's being measured.
import ./rules/geometry { Point }
import ./rules/scene { Card, Light, Scene }
import ./rules/survey { Survey, nearest_spot }

pub var set = Scene {
  light: Light { center: Point(-330, 330), size: 300 },
  camera: Point(330, 420),
  white_card: Card { center: Point(450, 121), length: 240 },
  black_card: Card { center: Point(60, 540), tilt: 70, length: 140 },
}

// This is a position in the survey's spots.
pub var probe = nearest_spot(320)

pub live measured = Survey(@set)
pub live reading = @measured.readings[@probe]

pub fn probe_near(x: Int) { @probe = nearest_spot(x) }
pub fn arrange(set: Scene) { @set = set }
