// The index of handovers' times. Whoever can search it can learn when an object changed hands, so
// it's private to this module, and the only search takes a Viewer.
import server/store
import ./state { Entry, Handover }

pub type HandoverIndexes {
  pub loan_and_author: store.Index<(Text, Text)>,
  loan_and_time: store.Index<(Text, Moment)>,
}

pub HandoverIndexes is store.Indexes<(Text, Text), Entry<Handover>> {
  may edit, build
  fn add_keys(edit self, key: (Text, Text), entry: Entry<Handover>) {
    @loan_and_author.add((key.0, entry.stamp.registrar_id))
    @loan_and_time.add((key.0, entry.body.read_for_index(@loan_and_time).at))
  }
}
