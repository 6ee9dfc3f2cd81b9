// Who had the object between two times, by the handovers that are on record.
import json { Json }
import ./access { Viewer }
import ./handovers { are_all_counting, counting, HandoverReply, timeline }
import ./legs
import ./loans
import ./state { Stamp, State }

// `from` and `recorded` are those of the handover that began the leg, so the lender's first leg has
// neither. The leg that's still going on has no `until`.
pub data LegReply {
  custodians: List<Text>,
  from: Moment?,
  until: Moment?,
  note: Text,
  recorded: Stamp?,
}

pub LegReply is Json { writes_null = true }

// Whether a handover that counts took place after `since`, if that's given, and by `time`.
pub spec fn changed_hands(state: State, viewer: Viewer, since: Moment?, time: Moment) -> Bool {
  any id: Text {
    counting(state, viewer, id) is some(handover)
      and handover.at <= time
      and (since is not some(start) or start < handover.at)
  }
}

// What the stored rows say about custody: the object is with those whom it was last handed to, or
// with the lender if it hasn't been handed over yet.
pub spec fn had_custody(state: State, viewer: Viewer, name: Str, time: Moment) -> Bool {
  is_lender = state.loans.row(viewer.loan()) is some(row)
    and viewer.sees(row) is some(loan)
    and loan.lender == name
  (is_lender and not changed_hands(state, viewer, none, time)) or any id: Text {
    counting(state, viewer, id) is some(handover)
      and (any custodian in handover.to { custodian == name })
      and handover.at <= time
      and not changed_hands(state, viewer, handover.at, time)
  }
}

pub spec fn LegReply.includes(self, time: Moment) -> Bool {
  (@from is not some(from) or from <= time) and (@until is not some(until) or time < until)
}

// For as long as the leg is said to last, its custodians are just those who had the object.
pub spec fn is_true_to_record(state: State, viewer: Viewer, leg: LegReply) -> Bool {
  every time: Moment {
    every name: Text {
      if leg.includes(time) {
        leg.custodians.has(name) == had_custody(state, viewer, name, time)
      }
    }
  }
}

// Whether these are true legs, which together cover the time from `start` until `end`, and each of
// which takes up some of it.
pub spec fn are_legs_between(
  state: State,
  viewer: Viewer,
  found: [LegReply],
  start: Moment,
  end: Moment,
) -> Bool {
  are_true = every leg in found {
    is_true_to_record(state, viewer, leg) and leg.custodians.size > 0
  }

  are_needed = every leg in found {
    any time: Moment { start <= time < end and leg.includes(time) }
  }

  are_true and are_needed and every time: Moment {
    if start <= time < end {
      any leg in found { leg.includes(time) }
    }
  }
}

pub fn legs_between(state: State, viewer: Viewer, start: Moment, end: Moment) -> List<LegReply> {
  claim are_legs_between(state, viewer, result, start, end)

  // `between` checks that no two of these have the same time.
  handovers = timeline(state, viewer)
  times = handovers.map(handover => handover.at)
  numbers = legs.between(times, start, end)
  prove every time: Moment {
    any leg in 0..=times.size { legs.is_during(times, leg, time) }
  } by {
    legs.is_always_on_a_leg(times, time)
  }

  numbers.map(leg => leg_reply(state, viewer, handovers, leg))
}

fn leg_reply(state: State, viewer: Viewer, handovers: [HandoverReply], leg: Int) -> LegReply {
  require 0 <= leg <= handovers.size
  proved require are_all_counting(state, viewer, handovers)
  proved require every j in 0..handovers.size {
    every i in 0..j { handovers[i].at < handovers[j].at }
  }

  claim is_true_to_record(state, viewer, result) and not result.custodians.is_empty()
  claim every time: Moment {
    result.includes(time) == legs.is_during(handovers.map(handover => handover.at), leg, time)
  }

  until = handovers.get(leg)?.at
  if leg == 0 {
    lender = loans.loan_of(state, viewer).lender
    return LegReply { custodians: [lender], from: none, until, note: "", recorded: none }
  }

  began = handovers[leg - 1]
  LegReply {
    custodians: began.to,
    from: began.at,
    until,
    note: began.note,
    recorded: began.recorded,
  }
}
