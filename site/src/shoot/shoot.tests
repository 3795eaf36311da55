import ../rules/geometry { Point }
import ../rules/placing
import ../rules/scene { Card, Piece }

fn plan_move(edit shoot: Shoot, piece: Piece, to: Point) {
  var wanted = copy shoot.plan
  placing.move(edit wanted, piece, to)
  shoot.replan(wanted)
}

test "a move counts one for each line, and a plan that's discarded counts nothing" {
  var shoot = Shoot(:soft_and_matte)
  plan_move(edit shoot, :light, Point(0, 500))
  shoot.discard_plan()
  expect shoot == Shoot(:soft_and_matte)

  plan_move(edit shoot, :light, Point(400, 400))
  planned = Scene { ..shoot.plan, white_card: Card { center: Point(-400, 120), length: 240 } }
  shoot.replan(planned)
  expect shoot.standing == Brief.soft_and_matte.opening() and shoot.moves == 0
  for _ in 0..2 {
    shoot.move_stands()
    expect shoot.standing == planned and shoot.moves == 2
    expect shoot.earlier == Brief.soft_and_matte.opening()
  }
}

test "the camera can't be planned anywhere else, and nor can the real window" {
  var shoot = Shoot(each(Brief.all))
  plan_move(edit shoot, :camera, Point(0, 500))
  expect shoot == Shoot(shoot.brief)
  plan_move(edit shoot, :light, Point(100, 500))
  expect shoot.sheet().is_empty() == (shoot.brief == :real_window)
}
