// Her attempt at the brief that's open. It lives in the browser's storage, so it outlasts a reload,
// and a tab that was left open can't save an old one over it.
import json { Json }
import storage
import ../arrangement { Arrangement, Change, Staging }
import ../rules/geometry { Coordinate }
import ../rules/placing
import ../rules/scene { Card, Shade }
import ./brief { Brief }
import ./figures { Figures }
import ./shoot { Shoot }

// This is how an arrangement is saved in the shoot. Its set is the Shoot's plan, where the brief's
// locks are proved to hold.
data Attempt { shoot: Shoot, put_away: Map<Shade, Card>, spot_x: Coordinate }
Attempt is Json

fn afresh(brief: Brief) -> Attempt {
  Attempt { shoot: Shoot(brief), put_away: Map(), spot_x: brief.spot_x }
}

// What's saved may have been written by hand. A set that doesn't fit the room isn't put right,
// since that would be a move that nobody counted.
fn read_saved(text: Str) -> Attempt? {
  saved = try json.try_decode<Attempt>(text)
  sets = [saved.shoot.standing, saved.shoot.plan, saved.shoot.earlier else saved.shoot.standing]
  if sets.all(set => placing.settled(set) == set) { saved } else { none }
}

live slot = storage.slot("shoot", afresh(:noon_sun), from_text: read_saved)
live kept = @slot.value

pub live shoot = @kept.shoot

pub live staging = Staging {
  arrangement: Arrangement {
    setup_number: Int(@shoot.brief),
    set: @shoot.plan,
    put_away: @kept.put_away,
    spot_x: @kept.spot_x,
  },
  standing: @shoot.standing,
}

// These have names of their own so that the figures aren't worked out again as she plans.
live standing = @shoot.standing
live earlier = @shoot.earlier

pub live now = Figures(@standing)
pub live was = @earlier.map(set => Figures(set))

pub fn make(change: Change) {
  match change {
    :pieces(wanted) => change_shown(it => {
      it.shoot.replan(wanted.set)
      it.put_away = wanted.put_away
    })
    // This starts from the newest save, so that it can't put back pieces that another tab has
    // moved.
    :spot(x) => @slot.change(it => it.spot_x = x)
    :start_over => @slot.set(afresh(@shoot.brief))
    :start_next => @slot.set(afresh(@shoot.brief.next()))
  }
}

pub fn discard_plan() { change_shown(it => it.shoot.discard_plan()) }
pub fn move_stands() { change_shown(it => it.shoot.move_stands()) }

// This starts from what's on show and not from the newest save, so that a move carries out the
// sheet that she read.
fn change_shown(make_change: fn(edit Attempt)) {
  var changed = copy @kept
  make_change(edit changed)
  @slot.set(changed)
}
