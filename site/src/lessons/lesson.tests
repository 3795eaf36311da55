import ../rules/dragging
import ../rules/survey { Survey }
import ../rules/vector { Vector }
import ../shoot/brief { Brief }

test "every setup and brief already fits the room, so nothing jumps when it's first touched" {
  setups = Lesson.all.flat_map(lesson => lesson.setups())
  for set in setups.map(it => it.set) + Brief.all.map(it => it.opening()) {
    for piece in [scene.Piece.light, :camera, :card(:white), :card(:black)] {
      expect dragging.pulled(set, :body(piece), Vector(0.0, 0.0)) == set
    }
  }
}

test "each lamp starts with no glare, and glares from opposite the camera" {
  for start in Lesson.lamp.setups() {
    set = start.set
    expect Survey(set).glare_width() == 0
    pull = Vector.between(set.light.center, Point(-set.camera.x, set.camera.y))
    expect Survey(dragging.pulled(set, :body(:light), pull)).glare_width() > 0
  }
}
