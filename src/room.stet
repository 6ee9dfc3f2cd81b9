// How much a loan can hold. Nothing is ever removed, so room that's been taken is gone for good.
// One registrar may therefore take only half of what the others have left.
import error
import server/saved_state { Tx }
import server/store
import ./state { Entries, Entry }

pub const for_faces = 2_000
pub const for_handovers = 2_000
pub const for_pictures = 40_000
pub const for_damages = 20_000

// Refuses one more entry if its registrar would then have more of them than there's room left for.
pub inline fn require_share<T: Copy + Owned, By: store.Indexes<(Text, Text), Entry<T>>>(
  entries: Entries<T, By>,
  by_author: pure fn(By) -> store.Index<(Text, Text)>,
  tx: Tx,
  loan: Str,
  capacity: Size,
) {
  own = entries.count_by(by_author, (loan, tx.user_id)) + 1
  left = capacity - entries.count_under(loan) - 1
  if own > left {
    fail error.conflict(
      "you have used your share of this loan's room for those",
      code: "over_quota",
    )
  }
}
