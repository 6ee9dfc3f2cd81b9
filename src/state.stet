// The stored data, and the rules that every change to it has to follow.
part state/rules

import json { Json }
import unicode
import server/attachments
import server/private_rows { Private }
import server/saved_state { Tx }
import server/store
import ./coverage { Flaw, Length, View }
import ./handover_times { HandoverIndexes }
import ./handovers { times_differ }
import ./room
import ./search { Opinion }

pub type Name = Text
  where not it.is_blank() and it.char_count() <= 200, "must have 1 to 200 characters"

pub type Note = Text where it.char_count() <= 2_000, "must have at most 2,000 characters"

// One object on one tour. The lender has custody of it until the first handover.
pub data Loan { object: Name, lender: Name }

// Whoever opened a loan is its lead.
pub type Role = lead | registrar

pub data RegistrarIndexes { member: store.Index<Text>, led_by: store.Index<Text> }

pub RegistrarIndexes is store.Indexes<(Text, Text), Role> {
  fn add_keys(edit self, key: (Text, Text), role: Role) {
    @member.add(key.1)
    if role is :lead { @led_by.add(key.1) }
  }
}

// Who recorded something, and when by the server's clock.
pub data Stamp is Json { registrar_id: Text, registrar: Text, at: Moment }

// Something that a registrar has added to a loan's record.
pub data Entry<T> { stamp: Stamp, body: Private<T> }

// Finds the entries that one registrar has added to one loan.
pub data AuthorIndexes<T> { loan_and_author: store.Index<(Text, Text)> }

pub AuthorIndexes<T: Copy + Owned> is store.Indexes<(Text, Text), Entry<T>> {
  fn add_keys(edit self, key: (Text, Text), entry: Entry<T>) {
    @loan_and_author.add((key.0, entry.stamp.registrar_id))
  }
}

// Entries that all of a loan's registrars may add, and that share the loan's room.
pub type Entries<T: Copy + Owned, By: store.Indexes<(Text, Text), Entry<T>>> =
  store.Table<(Text, Text), Entry<T>, store.InMemory, By>

// A side or a part of the object. Pictures and damage name one of these, so that they can't miss
// each other by spelling it differently.
pub data Face { width_mm: Length, height_mm: Length }

// `loan_and_name_key` isn't a unique index, since faces that an earlier build saved may share one.
pub data FaceIndexes {
  loan_and_author: store.Index<(Text, Text)>,
  loan_and_name_key: store.Index<(Text, Text)>,
}

pub FaceIndexes is store.Indexes<(Text, Text), Entry<Face>> {
  fn add_keys(edit self, key: (Text, Text), entry: Entry<Face>) {
    @loan_and_author.add((key.0, entry.stamp.registrar_id))
    @loan_and_name_key.add((key.0, unicode.name_key(key.1)))
  }
}

pub type Occasion = packing | unpacking | inspection

pub data Picture {
  view: View,
  taken_at: Moment,
  occasion: Occasion,
  file: attachments.File,
  media_type: Text,
}

// Says that a picture was described wrongly. The picture itself stays as it was submitted.
pub data Withdrawal { reason: Note }

// Several may share custody, such as a carrier and a courier.
pub type Custodians = List<Name> where 1 <= it.size <= 20, "must have 1 to 20 names"

// The start of a leg of the tour, which lasts until the next handover.
pub data Handover { at: Moment, to: Custodians, note: Note }

// Says that a handover was recorded by mistake. It stays on record, but no longer counts.
pub data Strike { reason: Note }

// `picture` is the id of the one that it was marked on.
pub data Damage { flaw: Flaw, picture: Text, note: Note }

// A registrar's latest verdict on a picture is the one that counts.
pub data Verdict { picture: Text, opinion: Opinion, note: Note }

// A loan, a damage, and the verdict's number among that damage's, from 1.
pub type VerdictKey = (Text, Text, Int)

pub data VerdictIndexes { damage_and_registrar: store.Index<(Text, Text)> }

pub VerdictIndexes is store.Indexes<VerdictKey, Entry<Verdict>> {
  fn add_keys(edit self, key: VerdictKey, entry: Entry<Verdict>) {
    @damage_and_registrar.add((key.1, entry.stamp.registrar_id))
  }
}

// How many times one registrar has said `undamaged` of less than one damage's whole spot. It's kept
// because other writers would have to wait while it was counted from their verdicts.
pub data Tally { count: Int }

// Each table's key begins with a loan's id, which is also the owner of its `Private` rows.
pub type State {
  pub loans: store.Table<Text, Private<Loan>> = store.Table(),

  // by loan and member
  pub registrars: store.Table<(Text, Text), Role, store.InMemory, RegistrarIndexes> = store.Table(),

  pub faces: Entries<Face, FaceIndexes> = store.Table(),                   // by loan and name
  pub pictures: Entries<Picture, AuthorIndexes<Picture>> = store.Table(),  // by loan and id
  pub handovers: Entries<Handover, HandoverIndexes> = store.Table(),       // by loan and id
  pub strikes: store.Table<(Text, Text), Entry<Strike>> = store.Table(),   // by loan and handover
  pub damages: Entries<Damage, AuthorIndexes<Damage>> = store.Table(),     // by loan and id
  pub verdicts: store.Table<VerdictKey, Entry<Verdict>, store.InMemory, VerdictIndexes> =
    store.Table(),

  // by loan, damage and registrar
  pub tallies: store.Table<(Text, Text, Text), Entry<Tally>> = store.Table(),

  // by loan and picture
  pub withdrawals: store.Table<(Text, Text), Entry<Withdrawal>> = store.Table(),
}

pub State is store.Tables

pub const database = saved_state.Database<State>.new()

// A file counts against whoever uploaded it, so that one registrar can't use up another's room.
pub const store_options = saved_state.Options {
  files: attachments.Options { max_bytes_per_owner: 1 << 40, max_files_per_owner: 1_000_000 },
}

pub State is saved_state.Stored {
  keeps_members = true
  keeps_files = true

  fn rules(before: State, after: State, edit tx: Tx) {
    // A new table won't compile until it's listed here. state/rules.stet defines each rule.
    State {
      loans,
      registrars: _,
      faces,
      pictures,
      handovers,
      strikes,
      damages,
      verdicts,
      tallies: _,
      withdrawals,
    } = after

    never_change(loans, before.loans, edit tx)
    loans_come_with_their_lead(before, after, edit tx)

    registrars_are_chosen_by_the_lead(before, after, edit tx)
    registrars_keep_their_lead(before, after, edit tx)

    never_change(faces, before.faces, edit tx)
    are_signed(faces, before.faces, key => key.0, before, edit tx)
    leave_room(faces, before.faces, it => it.loan_and_author, room.for_faces, edit tx)
    faces_have_one_spelling(before, after, edit tx)

    never_change(pictures, before.pictures, edit tx)
    are_signed(pictures, before.pictures, key => key.0, before, edit tx)
    leave_room(pictures, before.pictures, it => it.loan_and_author, room.for_pictures, edit tx)

    never_change(withdrawals, before.withdrawals, edit tx)
    are_signed(withdrawals, before.withdrawals, key => key.0, before, edit tx)
    withdrawals_are_by_the_uploader(before, after, edit tx)

    never_change(handovers, before.handovers, edit tx)
    are_signed(handovers, before.handovers, key => key.0, before, edit tx)
    leave_room(handovers, before.handovers, it => it.loan_and_author, room.for_handovers, edit tx)

    never_change(strikes, before.strikes, edit tx)
    are_signed(strikes, before.strikes, key => key.0, before, edit tx)
    strikes_are_by_the_lead(before, after, edit tx)

    never_change(damages, before.damages, edit tx)
    are_signed(damages, before.damages, key => key.0, before, edit tx)
    leave_room(damages, before.damages, it => it.loan_and_author, room.for_damages, edit tx)

    never_change(verdicts, before.verdicts, edit tx)
    are_signed(verdicts, before.verdicts, key => key.0, before, edit tx)
    verdicts_are_numbered_in_order(before, after, edit tx)

    tallies_are_changed_by_their_owner(before, after, edit tx)

    // These are true of a new server, and every change keeps them true.
    if not tx.skips_proof {
      proved require if before.numbers_fit() { after.numbers_fit() }
      proved require if times_differ(before) { times_differ(after) }
    }
  }
}

// No verdict's number is above its damage's count of them, so the next one is the latest.
pub spec fn State.numbers_fit(self) -> Bool {
  every key: VerdictKey {
    if @verdicts.row(key) is not none { key.2 <= @verdicts.count_in(:under((key.0, key.1))) }
  }
}

pub proof fn true_of_a_new_server() { claim State {}.numbers_fit() and times_differ(State {}) }
