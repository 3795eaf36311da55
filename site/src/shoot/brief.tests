import ../rules/placing

test "each brief opens with a set that fits the room, and doesn't meet it" {
  brief = each(Brief.all)
  expect placing.settled(brief.opening()) == brief.opening()
  expect not brief.is_met_by(Figures(brief.opening()))
}

expect Brief.all.map(it => it.next()) == [:soft_and_matte, :real_window, :noon_sun]

const plain = Figures {
  edge: 40,
  is_edge_cut_short: false,
  glare: 30,
  soup: 70,
  shadow: 8,
  hidden: 0,
}

test "a mark includes its limits, and nothing past them" {
  expect [40, 45].map(edge => Mark.edge_at_most(40).is_met_by(Figures { ..plain, edge }))
    == [true, false]
  expect [245, 250].map(edge => Mark.edge_at_least(250).is_met_by(Figures { ..plain, edge }))
    == [false, true]
  expect [25, 30, 50, 55].map(glare => Mark.glare_between(30, 50)
      .is_met_by(Figures { ..plain, glare }))
    == [false, true, true, false]
  expect [0, 5].map(glare => Mark.no_glare.is_met_by(Figures { ..plain, glare })) == [true, false]
  expect [70, 71].map(least => Mark.soup_at_least(least).is_met_by(plain)) == [true, false]
  expect [8, 9].map(least => Mark.shadow_at_least(least).is_met_by(plain)) == [true, false]
  expect [0, 5].map(hidden => Mark.clear_shot.is_met_by(Figures { ..plain, hidden }))
    == [true, false]
}

test "an edge that's cut short never meets an \"at most\", and goes by its number for an \"at least\"" {
  cut_short = Figures { ..plain, is_edge_cut_short: true }
  expect not Mark.edge_at_most(1000).is_met_by(cut_short)
  expect [40, 45].map(least => Mark.edge_at_least(least).is_met_by(cut_short)) == [true, false]
}

expect not Mark.shadow_at_least(0).is_met_by(Figures { ..plain, shadow: none })
