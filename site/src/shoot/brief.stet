// The photographer's briefs, and the marks that a set has to meet.
import json { Json }
import ../rules/geometry { Point }
import ../rules/scene { Light, Scene }
import ./figures { Figures }

pub table Brief  | title: Str        | our_moves: Int | is_window_locked: Bool | spot_x: Int {
  noon_sun       | "Noon sun"        | 1              | false                  | 160
  soft_and_matte | "Soft and matte"  | 2              | false                  | 200
  real_window    | "The real window" | 2              | true                   | -200
}

Brief is Json

pub fn Brief.next(self) -> Brief { Brief.all[(Int(self) + 1) % Brief.all.size] }

pub fn Brief.opening(self) -> Scene {
  (center, size, camera) = match self {
    :noon_sun => (Point(0, 500), 300, Point(380, 440))
    :soft_and_matte => (Point(-330, 330), 300, Point(250, 490))
    :real_window => (Point(300, 400), 440, Point(-460, 360))
  }

  Scene { light: Light { center, size }, camera }
}

pub type Mark =
  | edge_at_most(Int)
  | edge_at_least(Int)
  | glare_between(Int, Int)
  | no_glare
  | soup_at_least(Int)
  | shadow_at_least(Int)
  | clear_shot

pub fn Brief.marks(self) -> List<Mark> {
  match self {
    :noon_sun => [:edge_at_most(40), :glare_between(30, 50), :soup_at_least(70), :clear_shot]
    :soft_and_matte => [
      :edge_at_least(250), :no_glare, :soup_at_least(55), :shadow_at_least(10), :clear_shot,
    ]
    :real_window => [:glare_between(10, 60), :soup_at_least(50), :shadow_at_least(8), :clear_shot]
  }
}

pub fn Mark.is_met_by(self, now: Figures) -> Bool {
  match self {
    :edge_at_most(most) => now.edge <= most and not now.is_edge_cut_short
    :edge_at_least(least) => now.edge >= least
    :glare_between(least, most) => least <= now.glare <= most
    :no_glare => now.glare == 0
    :soup_at_least(least) => now.soup >= least
    :shadow_at_least(least) => now.shadow is some(percent) and percent >= least
    :clear_shot => now.hidden == 0
  }
}

pub fn Brief.is_met_by(self, now: Figures) -> Bool {
  // The marks are written out, so that this doesn't move along with a slip in the lists above.
  claim result
    == (now.hidden == 0 and match self {
      :noon_sun =>
        now.edge <= 40 and not now.is_edge_cut_short and 30 <= now.glare <= 50 and now.soup >= 70
      :soft_and_matte =>
        now.edge >= 250 and now.glare == 0 and now.soup >= 55 and (now.shadow else 0) >= 10
      :real_window => 10 <= now.glare <= 60 and now.soup >= 50 and (now.shadow else 0) >= 8
    })

  @marks().all(mark => mark.is_met_by(now))
}
