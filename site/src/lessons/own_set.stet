// The set that she arranges in passage 8. The browser keeps it from one visit to the next.
import storage
import ../arrangement { Arrangement }

live slot = storage.slot<Arrangement?>("own-set", none)

pub live saved = @slot.value

pub fn save(take own: Arrangement) { @slot.set(own) }

// Another tab may have saved newer pieces than the ones on show, so this saves only their spot.
pub fn save_spot(shown: Arrangement) { @slot.change(it => it = with_spot_of(shown, it)) }

fn with_spot_of(shown: Arrangement, take newest: Arrangement?) -> Arrangement {
  claim result.spot_x == shown.spot_x
  claim if newest is some(kept) {
    identical(Arrangement { ..result, spot_x: kept.spot_x }, kept)
  }

  Arrangement { ..(newest else shown), spot_x: shown.spot_x }
}
