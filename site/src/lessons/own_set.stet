// The set that she arranges in passage 8. The browser keeps it from one visit to the next.
import json { Json }
import storage
import ../rules/geometry { Coordinate }
import ../rules/scene { Card, Scene, Shade }

pub data OwnSet { setup_number: Int, set: Scene, put_away: Map<Shade, Card>, spot_x: Coordinate }
OwnSet is Json

live slot = storage.slot<OwnSet?>("own-set", none)

pub live saved = @slot.value

pub fn save(take own: OwnSet) { @slot.set(own) }

// Another tab may have saved newer pieces than the ones on show, so this saves only their spot.
pub fn save_spot(shown: OwnSet) { @slot.change(it => it = with_spot_of(shown, it)) }

fn with_spot_of(shown: OwnSet, take newest: OwnSet?) -> OwnSet {
  claim result.spot_x == shown.spot_x
  claim if newest is some(kept) { identical(OwnSet { ..result, spot_x: kept.spot_x }, kept) }

  OwnSet { ..(newest else shown), spot_x: shown.spot_x }
}
