// The index of handovers' times. Whoever can search it can learn when an object changed hands, so
// it's private to this module, and the only search takes a Viewer.
import server/store
import ./access { Viewer }
import ./handovers { counting }
import ./state { Entry, Handover, State }

pub type HandoverIndexes {
  pub loan_and_author: store.Index<(Text, Text)>,
  loan_and_time: store.Index<(Text, Moment)>,
}

pub HandoverIndexes is store.Indexes<(Text, Text), Entry<Handover>> {
  may edit, build
  fn add_keys(edit self, key: (Text, Text), entry: Entry<Handover>) {
    @loan_and_author.add((key.0, entry.stamp.registrar_id))
    @loan_and_time.add((key.0, entry.body.read_for_index(@loan_and_time).at))
  }
}

// Whether one of the viewer's loan's handovers has this time, and hasn't been struck out.
pub fn is_taken(state: State, viewer: Viewer, time: Moment) -> Bool {
  claim every id: Text {
    if counting(state, viewer, id) is some(handover) { result or handover.at != time }
  }

  // It tells of no other loan's times.
  claim if result {
    any id: Text {
      state.handovers
        .rows_with(it => it.loan_and_time, (viewer.loan(), time))
        .has((viewer.loan(), id))
    }
  }

  loan = viewer.loan()
  keys = state.handovers.all_with_key(it => it.loan_and_time, (loan, time)).keys()
  prove every id: Text {
    if counting(state, viewer, id) is some(handover) and handover.at == time {
      state.handovers.rows_with(it => it.loan_and_time, (loan, time)).has((loan, id))
    }
  }

  keys.any(key => not state.strikes.has(key))
}
