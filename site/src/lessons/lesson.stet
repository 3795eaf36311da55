// The passages, and how the set is laid out for each.
import ../rules/dragging { Grip }
import ../rules/geometry { Point }
import ../rules/placing
import ../rules/scene { Card, Light, Scene, Shade }

// A passage that asks for a guess hides its answer until one has been made.
pub table Lesson | title: Str                 | is_about_glare: Bool | asks_for_guess: Bool {
  spot           | "What a spot can see"      | false                | false
  size           | "Big light, soft shadow"   | false                | false
  distance       | "Near and far"             | false                | true
  shine          | "Where shine comes from"   | true                 | false
  lamp           | "Where a lamp would glare" | true                 | true
  black_card     | "Cut the glare"            | true                 | false
  white_card     | "Fill the shadow"          | false                | true
  free           | "Your own set"             | false                | false
  shoot          | "The shoot"                | false                | false
}

pub table Answer | label: Str {
  softer         | "Softer"
  same           | "The same"
  harder         | "Harder"
}

pub fn Lesson.next(self) -> Lesson? { Lesson.all.get(Int(self) + 1) }

// Each passage frees only the pieces that it's about. In the shoot, that's up to the brief.
pub table allows(lesson: Lesson, grip: Grip) -> Bool {
  :free                      | _                                  => true
  :spot or :size             | :body(:light) or :light_end(_)     => true
  :shine                     | :body(:camera)                     => true
  :distance or :lamp         | :body(:light)                      => true
  :black_card or :white_card | :body(:card(_)) or :card_end(_, _) => true
  _                          | _                                  => false
}

// The example is how the team would arrange the set, and is outlined on the stage after a guess.
pub data Setup { set: Scene, spot_x: Int, example: Scene? = none }

pub fn Lesson.setups(self) -> List<Setup> {
  match self {
    :spot => [setup(Point(-330, 330), 300, Point(20, 590), spot_x: 320)]
    :size => [setup(Point(-300, 420), 40, Point(20, 590), spot_x: 285)]
    :distance => [
      setup(Point(-190, 310), 240, Point(500, 260), spot_x: 260)
        .with_example_light(Point(-380, 530)),
    ]
    :shine => [setup(Point(-400, 340), 200, Point(120, 560))]
    :lamp => [
      setup(Point(150, 560), 60, Point(420, 400)),
      setup(Point(-480, 280), 60, Point(-150, 580)),
      setup(Point(0, 560), 60, Point(520, 250)),
    ]
    :black_card => [
      setup(Point(-280, 400), 460, Point(480, 330)).with_card(:black, Point(-520, 120)),
    ]
    :white_card => [
      setup(Point(-400, 300), 240, Point(100, 580), spot_x: 200)
        .with_card(:white, Point(550, 480))
        .with_example_card(Point(290, 104), -30),
      setup(Point(450, 270), 160, Point(-150, 580), spot_x: -220)
        .with_card(:white, Point(200, 500))
        .with_example_card(Point(-340, 190), 35),
      setup(Point(-230, 500), 120, Point(440, 460), spot_x: 180)
        .with_card(:white, Point(-520, 120))
        .with_example_card(Point(260, 116), 15),
    ]
    :free => [
      setup(Point(-330, 330), 300, Point(250, 490), spot_x: 200).with_card(:white, Point(380, 120)),
      setup(Point(300, 540), 60, Point(430, 400), spot_x: -180),
      setup(Point(-340, 260), 400, Point(0, 590), spot_x: 200).with_card(:black, Point(-210, 120)),
    ]
    :shoot => []  // It has briefs in their place.
  }
}

// Where a card stands when it's first brought in.
pub fn spare_card(shade: Shade) -> Card {
  Card { center: Point(if shade == :white { 380 } else { -210 }, 120), length: card_length }
}

const card_length = 240

fn setup(light: Point, size: scene.LightSize, camera: Point, spot_x: Int = 0) -> Setup {
  Setup { set: Scene { light: Light { center: light, size }, camera }, spot_x }
}

fn Setup.with_card(take self, shade: Shade, center: Point) -> Setup {
  placing.put_card(edit @set, shade, Card { center, length: card_length })
  self
}

fn Setup.with_example_light(self, center: Point) -> Setup {
  Setup { ..self, example: Scene { ..@set, light: Light { ..@set.light, center } } }
}

fn Setup.with_example_card(self, center: Point, tilt: scene.Tilt) -> Setup {
  var example = @set
  placing.put_card(edit example, :white, Card { center, tilt, length: card_length })
  Setup { ..self, example }
}
