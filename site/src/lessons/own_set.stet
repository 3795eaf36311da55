// The set that she arranges in passage 8. The browser keeps it from one visit to the next.
import json { Json }
import storage
import ../rules/geometry { Coordinate }
import ../rules/scene { Card, Scene, Shade }

pub data OwnSet { setup_number: Int, set: Scene, put_away: Map<Shade, Card>, spot_x: Coordinate }
OwnSet is Json

live slot = storage.slot<OwnSet?>("own-set", none)

pub live saved = @slot.value

pub fn save(take own: OwnSet) { @slot.set(own) }
