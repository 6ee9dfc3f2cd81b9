// The stored data, and the rules that every change to it has to follow.
import server/private_rows { Private }
import server/saved_state { Tx }
import server/store

pub type Name = Text
  where not it.is_blank() and it.char_count() <= 200, "must have 1 to 200 characters"

// One object on one tour. The lender has custody of it until the first handover.
pub data Loan { object: Name, lender: Name }

// The owner of each `Private` row is its loan's id.
pub type State { pub loans: store.Table<Text, Private<Loan>> = store.Table() }
pub State is store.Tables

pub const database = saved_state.Database<State>.new()

pub State is saved_state.Stored {
  keeps_members = true

  fn rules(before: State, after: State, edit tx: Tx) {
    State { loans } = after  // A new table won't compile until it's listed here.

    is_final = loans.all_old_rows(before.loans, _ => false)
    kept_is_final = tx.keeps_rule("evidence is never changed or removed", is_final)
    proved require kept_is_final
  }
}
