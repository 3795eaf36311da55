// The figures that a brief goes by. Widths are in millimeters, and brightness is in percent.
import ../rules/geometry { one_step }
import ../rules/scene { Scene }
import ../rules/survey { Survey, spot_width }
import ../rules/tracer { Obstacle, is_clear }
import ../rules/glare { camera_sees }

pub data Figures {
  edge: Int,
  is_edge_cut_short: Bool,
  glare: Int,
  soup: Int,
  shadow: Int?,  // This is none if the bowl casts no full shadow.
  hidden: Int,
}

pub fn Figures.new(set: Scene) -> Figures {
  spec cardless = Survey(Scene { ..set, white_card: none, black_card: none })

  // No card can pass off its own shadow as the bowl's.
  claim result.edge == cardless.width_of(:soft_edge)
  claim result.is_edge_cut_short == cardless.is_cut_short(:soft_edge)
  claim (result.shadow is none) == cardless.table_with(:shadow).is_empty()

  // A shot is clear just when the camera sees all of the soup that the bowl leaves in view.
  claim (result.hidden == 0) == is_shot_clear(Survey(set), cardless.set())

  // The picture has no band while the checklist says that no soup is hidden.
  claim if result.hidden == 0 {
    every trace in Survey(set).traces {
      every obstacle: Obstacle { not trace.is_hidden_above_rim_by(obstacle) }
    }
  }

  // Nor is the light said to be in the way.
  claim if result.hidden == 0 { not Survey(set).is_light_in_shot() }

  now = Survey(set)
  bare = Survey(Scene { light: set.light, camera: set.camera })
  Figures {
    edge: bare.width_of(:soft_edge),
    is_edge_cut_short: bare.is_cut_short(:soft_edge),
    glare: now.glare_width(),
    soup: now.soup_percent(),
    shadow: if bare.width_of(:shadow) == 0 { none } else { now.percent_in_shadow_of(bare) },
    hidden: hidden_width(now),
  }
}

spec fn is_shot_clear(now: Survey, cardless: Scene) -> Bool {
  every trace in now.traces {
    if trace.view.has_direction() and is_clear(cardless, trace.view, one_step) {
      camera_sees(now.set(), trace.spot)
    }
  }
}

fn hidden_width(now: Survey) -> Int {
  spec cardless = Scene { ..now.set(), white_card: none, black_card: none }
  claim (result == 0) == is_shot_clear(now, cardless)

  prove every trace in now.traces {
    trace.is_in_view() == (trace.view.has_direction() and camera_sees(now.set(), trace.spot))
  }

  prove every trace in now.traces {
    trace.is_hidden_above_rim()
      == (not trace.is_in_view()
        and trace.view.has_direction()
        and is_clear(cardless, trace.view, one_step))
  }

  spot_width * now.traces.count(it => it.is_hidden_above_rim())
}
