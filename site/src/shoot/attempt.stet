// Her attempt at the brief that's open. It's apart from the other passages' set, so turning the
// page doesn't touch it.
import ../rules/geometry { Coordinate }
import ../rules/scene { Card, Scene, Shade }
import ./brief { Brief }
import ./figures { Figures }
import ./shoot { Shoot }

data Attempt { shoot: Shoot, put_away: Map<Shade, Card>, spot_x: Coordinate }

fn afresh(brief: Brief) -> Attempt {
  Attempt { shoot: Shoot(brief), put_away: Map(), spot_x: brief.spot_x }
}

var kept = afresh(:noon_sun)

pub live shoot = @kept.shoot
pub live put_away = @kept.put_away
pub live spot_x = @kept.spot_x

// These have names of their own so that the figures aren't worked out again as she plans.
live standing = @shoot.standing
live earlier = @shoot.earlier

pub live now = Figures(@standing)
pub live was = @earlier.map(set => Figures(set))

fn change(make_change: fn(edit Attempt)) { make_change(edit @kept) }

pub fn start(brief: Brief) { @kept = afresh(brief) }
pub fn replan(wanted: Scene) { change(it => it.shoot.replan(wanted)) }
pub fn discard_plan() { change(it => it.shoot.discard_plan()) }
pub fn move_stands() { change(it => it.shoot.move_stands()) }
pub fn set_aside(shade: Shade, card: Card) { change(it => it.put_away[shade] = card) }
pub fn probe_at(x: Coordinate) { change(it => it.spot_x = x) }
