// The rules that `State.rules` applies to the tables. Each looks only at the rows that changed.
//
// Each ends with the same two lines. `keeps_rule` has the store refuse a change that breaks the
// rule, and `proved require` has `stet prove` show that no route could make one. They can't be one
// line, since a `proved require` never runs. They aren't in a helper, since a failed proof then
// wouldn't say which rule it was about, and `stet review` wouldn't see the rules' names.
part of state

// ## Rules for several tables

inline fn never_change<K: store.SavedKey, R: Copy + Owned + Equal, By: store.Indexes<K, R>>(
  rows: store.Table<K, R, store.InMemory, By>,
  old_rows: store.Table<K, R, store.InMemory, By>,
  edit tx: Tx,
) {
  holds = rows.all_old_rows(old_rows, _ => false)
  kept = tx.keeps_rule("evidence is never changed or removed", holds)
  proved require kept
}

inline fn are_signed<K: store.SavedKey, T: Copy + Owned + Equal, By: store.Indexes<K, Entry<T>>>(
  rows: store.Table<K, Entry<T>, store.InMemory, By>,
  old_rows: store.Table<K, Entry<T>, store.InMemory, By>,
  loan_of: pure fn(K) -> Str,
  before: State,
  edit tx: Tx,
) {
  holds = rows.all_changes(old_rows, (key, _, row) => before.may_add(tx, loan_of(key), row))
  kept = tx.keeps_rule("only a loan's registrars add to it, in their own name", holds)
  proved require kept
}

fn State.may_add<T>(self, tx: Tx, loan: Str, row: Entry<T>?) -> Bool {
  row is some(entry)
    and @registrars.has((loan, tx.user_id))
    and entry.body.owner == loan
    and entry.stamp.registrar_id == tx.user_id
    and entry.stamp.at == tx.now
}

// Each loan that the user has added to still has room for as many as they have there.
inline fn leave_room<T: Copy + Owned + Equal, By: store.Indexes<(Text, Text), Entry<T>>>(
  rows: Entries<T, By>,
  old_rows: Entries<T, By>,
  by_author: pure fn(By) -> store.Index<(Text, Text)>,
  capacity: Int,
  edit tx: Tx,
) {
  holds = rows.all_changes(old_rows, ((loan, _), _, _) => {
    rows.count_by(by_author, (loan, tx.user_id)) <= capacity - rows.count_under(loan)
  })

  kept = tx.keeps_rule("nobody takes more of a loan's room than they leave free", holds)
  proved require kept
}

// ## Rules for one table

inline fn loans_come_with_their_lead(before: State, after: State, edit tx: Tx) {
  has_lead = after.loans.all_changes(before.loans, (loan, _, row) => {
    row?.owner == loan and after.registrars.get((loan, tx.user_id)) == :lead
  })

  has_loan = after.registrars.all_changes(before.registrars, ((loan, _), _, role) => {
    role != :lead or after.loans.has(loan)
  })

  kept = tx.keeps_rule("a loan and its lead are saved together", has_lead and has_loan)
  proved require kept
}

inline fn registrars_are_chosen_by_the_lead(before: State, after: State, edit tx: Tx) {
  holds = after.registrars.all_changes(before.registrars, ((loan, member), _, role) => {
    is_opening = not before.loans.has(loan) and member == tx.user_id and role == :lead
    is_opening or before.registrars.get((loan, tx.user_id)) == :lead
  })

  kept = tx.keeps_rule("only a loan's lead decides who is on it", holds)
  proved require kept
}

inline fn registrars_keep_their_lead(before: State, after: State, edit tx: Tx) {
  holds = after.registrars.all_changes(before.registrars, ((loan, _), old_role, role) => {
    old_role != :lead and (role != :lead or not before.loans.has(loan))
  })

  kept = tx.keeps_rule("a loan keeps the lead who opened it", holds)
  proved require kept
}

inline fn faces_have_one_spelling(before: State, after: State, edit tx: Tx) {
  holds = after.faces.all_changes(before.faces, ((loan, name), _, _) => {
    after.faces.count_by(it => it.loan_and_name_key, (loan, unicode.name_key(name))) <= 1
  })

  kept = tx.keeps_rule("a face has only one spelling", holds)
  proved require kept
}

inline fn withdrawals_are_by_the_uploader(before: State, after: State, edit tx: Tx) {
  holds = after.withdrawals.all_changes(before.withdrawals, (key, _, _) => {
    before.pictures.get(key) is some(picture) and picture.stamp.registrar_id == tx.user_id
  })

  kept = tx.keeps_rule("only its uploader withdraws a picture", holds)
  proved require kept
}

inline fn strikes_are_by_the_lead(before: State, after: State, edit tx: Tx) {
  holds = after.strikes.all_changes(before.strikes, ((loan, _), _, _) => {
    before.registrars.get((loan, tx.user_id)) == :lead
  })

  kept = tx.keeps_rule("only a loan's lead strikes out a handover", holds)
  proved require kept
}

// Which verdict is the latest goes by these numbers.
inline fn verdicts_are_numbered_in_order(before: State, after: State, edit tx: Tx) {
  holds = after.verdicts.all_changes(before.verdicts, ((loan, damage, number), _, _) => {
    key = (loan, damage)
    before.verdicts.count_under(key) < number <= after.verdicts.count_under(key)
  })

  kept = tx.keeps_rule("a damage's verdicts are numbered in order", holds)
  proved require kept
}

inline fn tallies_are_changed_by_their_owner(before: State, after: State, edit tx: Tx) {
  holds = after.tallies.all_changes(before.tallies, ((loan, _, registrar), _, row) => {
    registrar == tx.user_id and before.may_add(tx, loan, row)
  })

  kept = tx.keeps_rule("nobody changes another registrar's tally", holds)
  proved require kept
}
