// The figures that a brief goes by. Widths are in millimeters, and brightness is in percent.
import ../rules/geometry { one_step }
import ../rules/scene { Scene }
import ../rules/survey { Survey, spot_width }
import ../rules/tracer { Obstacle, is_clear }
import ../rules/glare { camera_sees }

pub data Figures {
  edge: Int,
  is_edge_cut_short: Bool,
  glare: Int,
  soup: Int,
  shadow: Int?,  // This is none if the bowl casts no full shadow.
  hidden: Int,
}

pub fn Figures.new(set: Scene) -> Figures {
  spec cardless = Survey(Scene { ..set, white_card: none, black_card: none })

  // No card can pass off its own shadow as the bowl's.
  claim result.edge == cardless.width_of(:soft_edge)
  claim result.is_edge_cut_short == cardless.is_cut_short(:soft_edge)
  claim (result.shadow is none) == cardless.table_with(:shadow).is_empty()

  // A shot is clear just when the camera sees all of the soup that the bowl leaves in view.
  claim (result.hidden == 0) == is_shot_clear(Survey(set), cardless.set())

  // The picture has no band while the checklist says that no soup is hidden.
  claim if result.hidden == 0 {
    every trace in Survey(set).traces {
      every obstacle: Obstacle { not trace.is_covered_by(obstacle) }
    }
  }

  // Nor is the light said to be in the way.
  claim if result.hidden == 0 { not Survey(set).is_light_in_shot() }

  now = Survey(set)
  bare = Survey(Scene { light: set.light, camera: set.camera })
  Figures {
    edge: bare.width_of(:soft_edge),
    is_edge_cut_short: bare.is_cut_short(:soft_edge),
    glare: now.glare_width(),
    soup: now.soup_percent(),
    shadow: if bare.width_of(:shadow) == 0 { none } else { now.percent_in_shadow_of(bare) },
    hidden: hidden_width(now, bare),
  }
}

spec fn is_shot_clear(now: Survey, cardless: Scene) -> Bool {
  every trace in now.traces {
    if trace.view.has_direction() and is_clear(cardless, trace.view, one_step) {
      camera_sees(now.set(), trace.spot)
    }
  }
}

// Soup that's behind the rim doesn't count, even if a card or the light is in front of the rim.
fn hidden_width(now: Survey, bare: Survey) -> Int {
  claim (result == 0) == is_shot_clear(now, bare.set())

  prove every trace in now.traces {
    trace.is_in_view() == (trace.view.has_direction() and camera_sees(now.set(), trace.spot))
  }

  spot_width * now.traces.count(trace => {
    not trace.is_in_view() and bare.meter.tracer.first_hit(trace.view, one_step) is none
  })
}
