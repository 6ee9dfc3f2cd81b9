// The stored data, and the rules that every change to it has to follow.
import server/private_rows { Private }
import server/saved_state { Tx }
import server/store

pub type Name = Text
  where not it.is_blank() and it.char_count() <= 200, "must have 1 to 200 characters"

// One object on one tour. The lender has custody of it until the first handover.
pub data Loan { object: Name, lender: Name }

// Whoever opened a loan is its lead.
pub type Role = lead | registrar

pub data RegistrarIndexes { member: store.Index<Text>, led_by: store.Index<Text> }

pub RegistrarIndexes is store.Indexes<(Text, Text), Role> {
  fn add_keys(edit self, key: (Text, Text), role: Role) {
    @member.add(key.1)
    if role is :lead { @led_by.add(key.1) }
  }
}

// Each table's key begins with a loan's id, which is also the owner of its `Private` rows.
pub type State {
  pub loans: store.Table<Text, Private<Loan>> = store.Table(),

  // by loan and member
  pub registrars: store.Table<(Text, Text), Role, store.InMemory, RegistrarIndexes> = store.Table(),
}

pub State is store.Tables

pub const database = saved_state.Database<State>.new()

pub State is saved_state.Stored {
  keeps_members = true

  fn rules(before: State, after: State, edit tx: Tx) {
    State { loans, registrars } = after  // A new table won't compile until it's listed here.

    is_final = loans.all_old_rows(before.loans, _ => false)
    kept_is_final = tx.keeps_rule("evidence is never changed or removed", is_final)
    proved require kept_is_final

    is_by_lead = registrars.all_changes(before.registrars, ((loan, member), _, role) => {
      is_opening = not before.loans.has(loan) and member == tx.user_id and role == :lead
      is_opening or before.registrars.get((loan, tx.user_id)) == :lead
    })

    kept_is_by_lead = tx.keeps_rule("only a loan's lead decides who is on it", is_by_lead)
    proved require kept_is_by_lead
  }
}
