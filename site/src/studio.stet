// The set as it stands now, and the spot that's being measured.
import ./rules/geometry { Point }
import ./rules/placing
import ./rules/scene { Light, Scene, Shade }
import ./rules/survey { Survey, nearest_spot }

pub var set = Scene {
  light: Light { center: Point(-330, 330), size: 300 },
  camera: Point(330, 420),
}

// This is a position in the survey's spots.
pub var probe = nearest_spot(320)

pub live measured = Survey(@set)
pub live reading = @measured.readings[@probe]

pub fn probe_near(x: Int) { @probe = nearest_spot(x) }
pub fn arrange(set: Scene) { @set = set }
pub fn resize_light(size: Int) { placing.resize_light(edit @set, size) }

pub fn reshape_card(shade: Shade, tilt: Int, length: Int) {
  placing.reshape_card(edit @set, shade, tilt, length)
}
