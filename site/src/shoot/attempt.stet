// Her attempt at the brief that's open. It lives in the browser's storage, so it outlasts a reload,
// and a tab that was left open can't save an old one over it.
import json { Json }
import storage
import ../rules/geometry { Coordinate }
import ../rules/placing
import ../rules/scene { Card, Scene, Shade }
import ./brief { Brief }
import ./figures { Figures }
import ./shoot { Shoot }

data Attempt { shoot: Shoot, put_away: Map<Shade, Card>, spot_x: Coordinate }
Attempt is Json

fn afresh(brief: Brief) -> Attempt {
  Attempt { shoot: Shoot(brief), put_away: Map(), spot_x: brief.spot_x }
}

// What's saved may have been written by hand. A set that doesn't fit the room isn't put right,
// since that would be a move that nobody counted.
fn read_saved(text: Str) -> Attempt? {
  saved = try json.try_decode<Attempt>(text)
  sets = [saved.shoot.standing, saved.shoot.plan, saved.shoot.earlier else saved.shoot.standing]
  if sets.all(set => placing.settled(set) == set) { saved } else { none }
}

live slot = storage.slot("shoot", afresh(:noon_sun), from_text: read_saved)
live kept = @slot.value

pub live shoot = @kept.shoot
pub live put_away = @kept.put_away
pub live spot_x = @kept.spot_x

// These have names of their own so that the figures aren't worked out again as she plans.
live standing = @shoot.standing
live earlier = @shoot.earlier

pub live now = Figures(@standing)
pub live was = @earlier.map(set => Figures(set))

// This starts from what's on show and not from the newest save, so that a move carries out the
// sheet that she read.
fn change(make_change: fn(edit Attempt)) {
  var changed = copy @kept
  make_change(edit changed)
  @slot.set(changed)
}

pub fn start(brief: Brief) { @slot.set(afresh(brief)) }
pub fn replan(wanted: Scene) { change(it => it.shoot.replan(wanted)) }
pub fn discard_plan() { change(it => it.shoot.discard_plan()) }
pub fn move_stands() { change(it => it.shoot.move_stands()) }
pub fn set_aside(shade: Shade, card: Card) { change(it => it.put_away[shade] = card) }

// This does start from the newest save, so that it can't put back pieces that another tab has
// moved.
pub fn probe_at(x: Coordinate) { @slot.change(it => it.spot_x = x) }
