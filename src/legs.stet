// The legs of a tour. Its handovers cut it into legs: leg 0 is the lender's, and leg n begins with
// the nth handover and lasts until the next. `handovers` is always their times, in order.

pub spec fn is_during(handovers: [Moment], leg: Int, time: Moment) -> Bool {
  0 <= leg <= handovers.size
    and (leg == 0 or handovers[leg - 1] <= time)
    and (leg == handovers.size or time < handovers[leg])
}

pub proof fn is_always_on_a_leg(handovers: [Moment], time: Moment) {
  claim any leg in 0..=handovers.size { is_during(handovers, leg, time) }
}

// Returns the legs that take up any of the time from `start` until `end`, in order. A picture that
// was taken at the very time of a handover falls between two legs, so it implicates only one.
pub fn between(handovers: [Moment], start: Moment, end: Moment) -> List<Int> {
  require every i in 1..handovers.size { handovers[i - 1] < handovers[i] }
  require start < end

  // Whenever the damage happened, the leg that it happened on is listed.
  claim every time: Moment {
    every leg in 0..=handovers.size {
      if start <= time < end and is_during(handovers, leg, time) { result.has(leg) }
    }
  }

  // No leg is listed unless it could have happened then.
  claim every leg in result {
    any time: Moment { start <= time < end and is_during(handovers, leg, time) }
  }

  var legs = List<Int>()
  for leg in 0..handovers.size + 1 {
    begins_in_time = leg == 0 or handovers[leg - 1] < end
    lasts_long_enough = leg == handovers.size or start < handovers[leg]
    if begins_in_time and lasts_long_enough { legs.push(leg) }
  }

  legs
}
