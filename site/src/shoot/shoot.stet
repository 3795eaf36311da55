// One attempt at a brief. She changes only the plan, and the set follows when she moves the stands.
import json { Json }
import ../rules/dragging { Grip }
import ../rules/scene { Scene }
import ./brief { Brief }
import ./sheet { Line }

pub type Shoot {
  pub readonly brief: Brief,
  pub readonly standing: Scene,
  pub readonly plan: Scene,
  pub readonly moves: Size = 0,
  // The set as it stood before the last move.
  pub readonly earlier: Scene? = none,
}
  // What's locked is where the brief put it, even in her plan.
  claim keeps_locks(@brief, @standing) and keeps_locks(@brief, @plan)

pub Shoot is Json

fn keeps_locks(brief: Brief, set: Scene) -> Bool {
  set.camera == brief.opening().camera
    and (not brief.is_window_locked or set.light == brief.opening().light)
}

pub fn Shoot.new(brief: Brief) -> Shoot {
  claim result.brief == brief and result.standing == brief.opening()
  claim result.moves == 0 and result.sheet().is_empty() and result.earlier is none

  Shoot { brief, standing: brief.opening(), plan: brief.opening() }
}

pub fn Shoot.allows(self, grip: Grip) -> Bool {
  match grip {
    :body(:camera) => false
    :body(:light) | :light_end(_) => not @brief.is_window_locked
    :body(:card(_)) | :card_end(_, _) => true
  }
}

pub fn Shoot.sheet(self) -> List<Line> {
  claim result.is_empty() == (@plan == @standing)

  sheet.between(@standing, @plan)
}

// A plan that would move a locked piece is ignored.
pub fn Shoot.replan(edit self, wanted: Scene) {
  claim self == Shoot { ..old self, plan: @plan }
  claim @plan == if keeps_locks(@brief, wanted) { wanted } else { old @plan }

  if keeps_locks(@brief, wanted) { @plan = wanted }
}

pub fn Shoot.discard_plan(edit self) {
  claim self == Shoot { ..old self, plan: old @standing }

  @plan = @standing
}

pub fn Shoot.move_stands(edit self) {
  spec lines = (old self).sheet()
  claim sheet.tells_the_change(lines, old @standing, @standing)
  claim @standing == old @plan and @sheet().is_empty() and @brief == old @brief
  claim @moves == old @moves + lines.size
  claim @earlier == if lines.is_empty() { old @earlier } else { some(old @standing) }

  count = @sheet().size
  if count == 0 { return }
  @moves += count
  @earlier = @standing
  @standing = @plan
}
