// The stored data, and the rules that every change to it has to follow.
import json { Json }
import unicode
import server/attachments
import server/private_rows { Private }
import server/saved_state { Tx }
import server/store
import ./coverage { Flaw, Length, View }
import ./handover_times { HandoverIndexes }
import ./handovers { times_differ }
import ./room
import ./search { Opinion }

pub type Name = Text
  where not it.is_blank() and it.char_count() <= 200, "must have 1 to 200 characters"

pub type Note = Text where it.char_count() <= 2_000, "must have at most 2,000 characters"

// One object on one tour. The lender has custody of it until the first handover.
pub data Loan { object: Name, lender: Name }

// Whoever opened a loan is its lead.
pub type Role = lead | registrar

pub data RegistrarIndexes { member: store.Index<Text>, led_by: store.Index<Text> }

pub RegistrarIndexes is store.Indexes<(Text, Text), Role> {
  fn add_keys(edit self, key: (Text, Text), role: Role) {
    @member.add(key.1)
    if role is :lead { @led_by.add(key.1) }
  }
}

// Who recorded something, and when by the server's clock.
pub data Stamp is Json { registrar_id: Text, registrar: Text, at: Moment }

// Something that a registrar has added to a loan's record.
pub data Entry<T> { stamp: Stamp, body: Private<T> }

// Finds the entries that one registrar has added to one loan.
pub data AuthorIndexes<T> { loan_and_author: store.Index<(Text, Text)> }

pub AuthorIndexes<T: Copy + Owned> is store.Indexes<(Text, Text), Entry<T>> {
  fn add_keys(edit self, key: (Text, Text), entry: Entry<T>) {
    @loan_and_author.add((key.0, entry.stamp.registrar_id))
  }
}

// Entries that all of a loan's registrars may add, and that share the loan's room.
pub type Entries<T: Copy + Owned, By: store.Indexes<(Text, Text), Entry<T>>> =
  store.Table<(Text, Text), Entry<T>, store.InMemory, By>

// A side or a part of the object. Pictures and damage name one of these, so that they can't miss
// each other by spelling it differently.
pub data Face { width_mm: Length, height_mm: Length }

// `loan_and_name_key` isn't a unique index, since faces that an earlier build saved may share one.
pub data FaceIndexes {
  loan_and_author: store.Index<(Text, Text)>,
  loan_and_name_key: store.Index<(Text, Text)>,
}

pub FaceIndexes is store.Indexes<(Text, Text), Entry<Face>> {
  fn add_keys(edit self, key: (Text, Text), entry: Entry<Face>) {
    @loan_and_author.add((key.0, entry.stamp.registrar_id))
    @loan_and_name_key.add((key.0, unicode.name_key(key.1)))
  }
}

pub type Occasion = packing | unpacking | inspection

pub data Picture {
  view: View,
  taken_at: Moment,
  occasion: Occasion,
  file: attachments.File,
  media_type: Text,
}

// Says that a picture was described wrongly. The picture itself stays as it was submitted.
pub data Withdrawal { reason: Note }

// Several may share custody, such as a carrier and a courier.
pub type Custodians = List<Name> where 1 <= it.size <= 20, "must have 1 to 20 names"

// The start of a leg of the tour, which lasts until the next handover.
pub data Handover { at: Moment, to: Custodians, note: Note }

// Says that a handover was recorded by mistake. It stays on record, but no longer counts.
pub data Strike { reason: Note }

// `picture` is the id of the one that it was marked on.
pub data Damage { flaw: Flaw, picture: Text, note: Note }

// A registrar's latest verdict on a picture is the one that counts.
pub data Verdict { picture: Text, opinion: Opinion, note: Note }

// A loan, a damage, and the verdict's number among that damage's, from 1.
pub type VerdictKey = (Text, Text, Int)

pub data VerdictIndexes { damage_and_registrar: store.Index<(Text, Text)> }

pub VerdictIndexes is store.Indexes<VerdictKey, Entry<Verdict>> {
  fn add_keys(edit self, key: VerdictKey, entry: Entry<Verdict>) {
    @damage_and_registrar.add((key.1, entry.stamp.registrar_id))
  }
}

// How many times one registrar has said `undamaged` of less than one damage's whole spot. It's kept
// because other writers would have to wait while it was counted from their verdicts.
pub data Tally { count: Int }

// Each table's key begins with a loan's id, which is also the owner of its `Private` rows.
pub type State {
  pub loans: store.Table<Text, Private<Loan>> = store.Table(),

  // by loan and member
  pub registrars: store.Table<(Text, Text), Role, store.InMemory, RegistrarIndexes> = store.Table(),

  pub faces: Entries<Face, FaceIndexes> = store.Table(),                   // by loan and name
  pub pictures: Entries<Picture, AuthorIndexes<Picture>> = store.Table(),  // by loan and id
  pub handovers: Entries<Handover, HandoverIndexes> = store.Table(),       // by loan and id
  pub strikes: store.Table<(Text, Text), Entry<Strike>> = store.Table(),   // by loan and handover
  pub damages: Entries<Damage, AuthorIndexes<Damage>> = store.Table(),     // by loan and id
  pub verdicts: store.Table<VerdictKey, Entry<Verdict>, store.InMemory, VerdictIndexes> =
    store.Table(),

  // by loan, damage and registrar
  pub tallies: store.Table<(Text, Text, Text), Entry<Tally>> = store.Table(),

  // by loan and picture
  pub withdrawals: store.Table<(Text, Text), Entry<Withdrawal>> = store.Table(),
}

pub State is store.Tables

pub const database = saved_state.Database<State>.new()

// A file counts against whoever uploaded it, so that one registrar can't use up another's room.
pub const store_options = saved_state.Options {
  files: attachments.Options { max_bytes_per_owner: 1 << 40, max_files_per_owner: 1_000_000 },
}

pub State is saved_state.Stored {
  keeps_members = true
  keeps_files = true

  fn rules(before: State, after: State, edit tx: Tx) {
    // A new table won't compile until it's listed here.
    State {
      loans,
      registrars,
      faces,
      pictures,
      handovers,
      strikes,
      damages,
      verdicts,
      tallies,
      withdrawals,
    } = after

    is_final = loans.all_old_rows(before.loans, _ => false)
      and faces.all_old_rows(before.faces, _ => false)
      and pictures.all_old_rows(before.pictures, _ => false)
      and handovers.all_old_rows(before.handovers, _ => false)
      and strikes.all_old_rows(before.strikes, _ => false)
      and damages.all_old_rows(before.damages, _ => false)
      and verdicts.all_old_rows(before.verdicts, _ => false)
      and withdrawals.all_old_rows(before.withdrawals, _ => false)
    kept_is_final = tx.keeps_rule("evidence is never changed or removed", is_final)
    proved require kept_is_final

    is_signed = faces.all_changes(before.faces, (key, _, row) => before.may_add(tx, key.0, row))
      and pictures.all_changes(before.pictures, (key, _, row) => before.may_add(tx, key.0, row))
      and handovers.all_changes(before.handovers, (key, _, row) => before.may_add(tx, key.0, row))
      and strikes.all_changes(before.strikes, (key, _, row) => before.may_add(tx, key.0, row))
      and damages.all_changes(before.damages, (key, _, row) => before.may_add(tx, key.0, row))
      and verdicts.all_changes(before.verdicts, (key, _, row) => before.may_add(tx, key.0, row))
      and withdrawals.all_changes(
        before.withdrawals,
        (key, _, row) => before.may_add(tx, key.0, row),
      )
    kept_is_signed =
      tx.keeps_rule("only a loan's registrars add to it, in their own name", is_signed)
    proved require kept_is_signed

    is_by_lead = registrars.all_changes(before.registrars, ((loan, member), _, role) => {
      is_opening = not before.loans.has(loan) and member == tx.user_id and role == :lead
      is_opening or before.registrars.get((loan, tx.user_id)) == :lead
    })

    kept_is_by_lead = tx.keeps_rule("only a loan's lead decides who is on it", is_by_lead)
    proved require kept_is_by_lead

    lead_stays = registrars.all_changes(before.registrars, ((loan, _), old_role, role) => {
      old_role != :lead and (role != :lead or not before.loans.has(loan))
    })

    kept_lead_stays = tx.keeps_rule("a loan keeps the lead who opened it", lead_stays)
    proved require kept_lead_stays

    has_lead = loans.all_changes(before.loans, (loan, _, row) => {
      row?.owner == loan and registrars.get((loan, tx.user_id)) == :lead
    })

    has_loan = registrars.all_changes(before.registrars, ((loan, _), _, role) => {
      role != :lead or loans.has(loan)
    })

    kept_is_whole = tx.keeps_rule("a loan and its lead are saved together", has_lead and has_loan)
    proved require kept_is_whole

    lead_strikes = strikes.all_changes(before.strikes, ((loan, _), _, _) => {
      before.registrars.get((loan, tx.user_id)) == :lead
    })

    kept_lead_strikes = tx.keeps_rule("only a loan's lead strikes out a handover", lead_strikes)
    proved require kept_lead_strikes

    is_by_uploader = withdrawals.all_changes(before.withdrawals, (key, _, _) => {
      before.pictures.get(key) is some(picture) and picture.stamp.registrar_id == tx.user_id
    })

    kept_is_by_uploader = tx.keeps_rule("only its uploader withdraws a picture", is_by_uploader)
    proved require kept_is_by_uploader

    leaves_room = leave_room(faces, before.faces, it => it.loan_and_author, tx, room.for_faces)
      and leave_room(pictures, before.pictures, it => it.loan_and_author, tx, room.for_pictures)
      and leave_room(handovers, before.handovers, it => it.loan_and_author, tx, room.for_handovers)
      and leave_room(damages, before.damages, it => it.loan_and_author, tx, room.for_damages)
    kept_leaves_room =
      tx.keeps_rule("nobody takes more of a loan's room than they leave free", leaves_room)
    proved require kept_leaves_room

    is_new_face = faces.all_changes(before.faces, ((loan, name), _, _) => {
      faces.count_by(it => it.loan_and_name_key, (loan, unicode.name_key(name))) <= 1
    })

    kept_is_new_face = tx.keeps_rule("a face has only one spelling", is_new_face)
    proved require kept_is_new_face

    // Which verdict is the latest goes by these numbers.
    is_next = verdicts.all_changes(before.verdicts, ((loan, damage, number), _, _) => {
      before.verdicts.count_under((loan, damage)) < number <= verdicts.count_under((loan, damage))
    })

    kept_is_next = tx.keeps_rule("a damage's verdicts are numbered in order", is_next)
    proved require kept_is_next

    is_own_tally = tallies.all_changes(before.tallies, ((loan, _, registrar), _, row) => {
      registrar == tx.user_id and before.may_add(tx, loan, row)
    })

    kept_is_own_tally = tx.keeps_rule("nobody changes another registrar's tally", is_own_tally)
    proved require kept_is_own_tally

    // These are true of a new server, and every change keeps them true.
    if not tx.skips_proof {
      proved require if before.numbers_fit() { after.numbers_fit() }
      proved require if times_differ(before) { times_differ(after) }
    }
  }
}

fn State.may_add<T>(self, tx: Tx, loan: Str, row: Entry<T>?) -> Bool {
  row is some(entry)
    and @registrars.has((loan, tx.user_id))
    and entry.body.owner == loan
    and entry.stamp.registrar_id == tx.user_id
    and entry.stamp.at == tx.now
}

// Whether each loan that the user has added to still has room for as many as they have there.
inline fn leave_room<T: Copy + Owned + Equal, By: store.Indexes<(Text, Text), Entry<T>>>(
  after: Entries<T, By>,
  before: Entries<T, By>,
  by_author: pure fn(By) -> store.Index<(Text, Text)>,
  tx: Tx,
  capacity: Int,
) -> Bool {
  after.all_changes(before, ((loan, _), _, _) => {
    after.count_by(by_author, (loan, tx.user_id)) <= capacity - after.count_under(loan)
  })
}

// No verdict's number is above its damage's count of them, so the next one is the latest.
pub spec fn State.numbers_fit(self) -> Bool {
  every key: VerdictKey {
    if @verdicts.row(key) is not none { key.2 <= @verdicts.count_in(:under((key.0, key.1))) }
  }
}

pub proof fn true_of_a_new_server() { claim State {}.numbers_fit() and times_differ(State {}) }
