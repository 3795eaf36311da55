// The passages, and how the set is laid out for each.
import ../rules/dragging { Grip }
import ../rules/geometry { Point }
import ../rules/scene { Card, Light, Scene, Shade }

pub table Lesson | title: Str               | is_about_glare: Bool {
  spot           | "What a spot can see"    | false
  size           | "Big light, soft shadow" | false
  shine          | "Where shine comes from" | true
  black_card     | "Cut the glare"          | true
  free           | "Your own set"           | false
}

pub fn Lesson.next(self) -> Lesson? { Lesson.all.get(Int(self) + 1) }

// Each passage frees only the pieces that it's about.
pub table allows(lesson: Lesson, grip: Grip) -> Bool {
  :free          | _                                  => true
  :spot or :size | :body(:light) or :light_end(_)     => true
  :shine         | :body(:camera)                     => true
  :black_card    | :body(:card(_)) or :card_end(_, _) => true
  _              | _                                  => false
}

pub data Setup { set: Scene, spot_x: Int }

pub fn Lesson.setups(self) -> List<Setup> {
  match self {
    :spot => [setup(Point(-330, 330), 300, Point(250, 490), spot_x: 320)]
    :size => [setup(Point(-300, 420), 40, Point(20, 590), spot_x: 285)]
    :shine => [setup(Point(-400, 340), 200, Point(120, 560))]
    :black_card => [
      setup(Point(-280, 400), 460, Point(480, 330)).with_card(:black, Point(-520, 121)),
    ]
    :free => [
      setup(Point(-330, 330), 300, Point(250, 490), spot_x: 200).with_card(:white, Point(380, 121)),
      setup(Point(300, 540), 60, Point(430, 400), spot_x: -180),
      setup(Point(-340, 260), 400, Point(0, 590), spot_x: 200).with_card(:black, Point(-210, 121)),
    ]
  }
}

// Where a card stands when it's first brought in.
pub fn spare_card(shade: Shade) -> Card {
  Card { center: Point(if shade == :white { 380 } else { -210 }, 121), length: card_length }
}

const card_length = 240

fn setup(light: Point, size: scene.LightSize, camera: Point, spot_x: Int = 0) -> Setup {
  Setup { set: Scene { light: Light { center: light, size }, camera }, spot_x }
}

fn Setup.with_card(take self, shade: Shade, center: Point) -> Setup {
  @set.set_card(shade, Card { center, length: card_length })
  self
}
