// How much a loan can hold. Nothing is ever removed, so room that's been taken is gone for good.
// One registrar may therefore take only half of what the others have left.
import error
import server/saved_state { Tx }
import ./state { Entries }

pub const for_faces = 2_000
pub const for_handovers = 2_000
pub const for_pictures = 40_000
pub const for_damages = 20_000

// Refuses one more entry if its registrar would then have more of them than there's room left for.
pub fn require_share<T: Copy + Owned>(entries: Entries<T>, tx: Tx, loan: Str, capacity: Size) {
  own = entries.count_by(it => it.loan_and_author, (loan, tx.user_id)) + 1
  left = capacity - entries.count_under(loan) - 1
  if own > left {
    fail error.conflict(
      "you have used your share of this loan's room for those",
      code: "over_quota",
    )
  }
}
