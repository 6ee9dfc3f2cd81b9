// The search for when a flaw appeared. It works on plain values, and names pictures by their
// positions in the list that it's given.
import ./coverage { Flaw, View }

// `unclear` means that the registrar couldn't tell, as with glare on the spot.
pub type Opinion = undamaged | damaged | unclear

// A picture, with the current opinion of each registrar who has judged it.
pub data Exhibit { taken_at: Moment, view: View, opinions: List<Opinion> }

pub type Finding =
  // No verdict says that there's damage any longer.
  | unconfirmed
  // A picture was judged undamaged, though one that's no later was judged damaged.
  | contradictory
  // A verdict on this picture would narrow it down the most.
  | ask(picture: Int)
  // There's nothing left to ask, and no picture shows the spot undamaged.
  | never_cleared(first_damaged: Int)
  | bracketed(last_undamaged: Int, first_damaged: Int)

pub fn Exhibit.clears(self, flaw: Flaw) -> Bool {
  claim result
    == (@view.shows_every_point_of(flaw)
      and @view.smallest_flaw_mm <= flaw.size_mm
      and any opinion in @opinions { opinion is :undamaged })

  @view.can_reveal(flaw) and @opinions.has(:undamaged)
}

pub fn Exhibit.shows(self, flaw: Flaw) -> Bool {
  // A registrar who sees the damage on the spot is never ignored.
  claim if @view.face == flaw.face and @view.area.overlaps(flaw.area) {
    result == any opinion in @opinions { opinion is :damaged }
  } else {
    not result
  }

  @view.may_show(flaw) and @opinions.has(:damaged)
}

// Whether it's still worth asking about this picture: it could settle a time that's in doubt, and
// nobody has judged it.
pub spec fn is_open(exhibits: [Exhibit], flaw: Flaw, exhibit: Exhibit) -> Bool {
  exhibit.view.can_reveal(flaw) and exhibit.opinions.size == 0 and every other in exhibits {
    (if other.clears(flaw) { other.taken_at < exhibit.taken_at })
      and (if other.shows(flaw) { exhibit.taken_at < other.taken_at })
  }
}

// Damage doesn't go away, so these two pictures can't both have been judged rightly.
pub spec fn contradicts(flaw: Flaw, clean: Exhibit, damaged: Exhibit) -> Bool {
  clean.clears(flaw) and damaged.shows(flaw) and damaged.taken_at <= clean.taken_at
}

pub spec fn is_contradictory(exhibits: [Exhibit], flaw: Flaw) -> Bool {
  any clean in exhibits {
    any damaged in exhibits { contradicts(flaw, clean, damaged) }
  }
}

pub spec fn is_last_undamaged(exhibits: [Exhibit], flaw: Flaw, at: Int) -> Bool {
  0 <= at < exhibits.size and exhibits[at].clears(flaw) and every other in exhibits {
    if other.clears(flaw) { other.taken_at <= exhibits[at].taken_at }
  }
}

pub spec fn is_first_damaged(exhibits: [Exhibit], flaw: Flaw, at: Int) -> Bool {
  0 <= at < exhibits.size and exhibits[at].shows(flaw) and every other in exhibits {
    if other.shows(flaw) { exhibits[at].taken_at <= other.taken_at }
  }
}

// The times of the open pictures, each listed once.
pub spec fn times_in_doubt(exhibits: [Exhibit], flaw: Flaw) -> [Moment] {
  claim result.strictly_sorted((a, b) => a < b)
  claim every time: Moment {
    result.has(time) == any exhibit in exhibits {
      exhibit.taken_at == time and is_open(exhibits, flaw, exhibit)
    }
  }

  open = exhibits.filter(exhibit => is_open(exhibits, flaw, exhibit))
  open.map(exhibit => exhibit.taken_at).sorted().deduped()
}

// How many of those times are left after the less helpful answer about a picture from `asked`.
pub spec fn worst_case_after(times: [Moment], asked: Moment) -> Int {
  max(times.count(time => time < asked), times.count(time => time > asked))
}

// No other question could leave fewer times in doubt, and no picture from the same time is sharper.
pub spec fn is_most_informative(exhibits: [Exhibit], flaw: Flaw, asked: Exhibit) -> Bool {
  times = times_in_doubt(exhibits, flaw)
  left = worst_case_after(times, asked.taken_at)
  left <= times.size / 2 and every other in exhibits {
    if is_open(exhibits, flaw, other) {
      left <= worst_case_after(times, other.taken_at)
        and (other.taken_at != asked.taken_at
          or asked.view.smallest_flaw_mm <= other.view.smallest_flaw_mm)
    }
  }
}

pub fn assess(exhibits: [Exhibit], flaw: Flaw) -> Finding {
  claim (result is :unconfirmed) == every exhibit in exhibits { not exhibit.shows(flaw) }
  claim (result is :contradictory) == is_contradictory(exhibits, flaw)
  claim if result is :ask(next) {
    0 <= next < exhibits.size and is_open(exhibits, flaw, exhibits[next])
  }

  claim if result is :ask(next) { is_most_informative(exhibits, flaw, exhibits[next]) }
  claim if result is :never_cleared(damaged) {
    is_first_damaged(exhibits, flaw, damaged) and every exhibit in exhibits {
      not exhibit.clears(flaw) and not is_open(exhibits, flaw, exhibit)
    }
  }

  claim if result is :bracketed(clean, damaged) {
    is_last_undamaged(exhibits, flaw, clean)
      and is_first_damaged(exhibits, flaw, damaged)
      and exhibits[clean].taken_at < exhibits[damaged].taken_at
      and every exhibit in exhibits { not is_open(exhibits, flaw, exhibit) }
  }

  damaged = first_damaged(exhibits, flaw) else return :unconfirmed
  clean = last_undamaged(exhibits, flaw)
  start = clean.map(at => exhibits[at].taken_at)
  end = exhibits[damaged].taken_at
  if start is some(time) and time >= end { return :contradictory }

  open = positions(exhibits, exhibit => {
    is_in_doubt = exhibit.taken_at < end and (start is not some(time) or time < exhibit.taken_at)
    is_in_doubt and exhibit.opinions.is_empty() and exhibit.view.can_reveal(flaw)
  })

  if most_informative(exhibits, open) is some(next) {
    spec times = times_in_doubt(exhibits, flaw)
    prove every time in times { times_of(exhibits, open).has(time) }
    proof same_members_sorted(times, times_of(exhibits, open), (a, b) => a < b)
    proof middle_is_best(times)
    return :ask(next)
  }

  if clean is some(at) { :bracketed(at, damaged) } else { :never_cleared(damaged) }
}

// Whether the verdicts are right about damage that happened just after `time`. A picture that
// misses the spot or is too coarse may look undamaged whenever it was taken.
pub spec fn are_truthful(exhibits: [Exhibit], flaw: Flaw, time: Moment) -> Bool {
  every exhibit in exhibits {
    if exhibit.taken_at <= time {
      not exhibit.opinions.has(:damaged)
    } else {
      is_visible =
        exhibit.view.shows_every_point_of(flaw) and exhibit.view.smallest_flaw_mm <= flaw.size_mm
      not (is_visible and exhibit.opinions.has(:undamaged))
    }
  }
}

// The harm to rule out: truthful verdicts never put the blame on the wrong period.
pub proof fn never_blames_the_wrong_period(exhibits: [Exhibit], flaw: Flaw, time: Moment) {
  require are_truthful(exhibits, flaw, time)
  claim assess(exhibits, flaw) is not :contradictory
  claim if assess(exhibits, flaw) is :bracketed(clean, damaged) {
    exhibits[clean].taken_at <= time < exhibits[damaged].taken_at
  }
}

// Another harm: a question that wastes a registrar's time, or whose answer starts a contradiction.
pub proof fn either_answer_narrows_it(exhibits: [Exhibit], flaw: Flaw, next: Int, answer: Opinion) {
  require assess(exhibits, flaw) == :ask(next), answer is not :unclear

  spec asked = exhibits[next]
  spec answered = exhibits.with_item_at(next, Exhibit { ..asked, opinions: [answer] })
  claim not is_contradictory(answered, flaw)
  claim every other in answered {
    if is_open(answered, flaw, other) {
      is_open(exhibits, flaw, other)
        and if answer is :damaged {
          other.taken_at < asked.taken_at
        } else {
          other.taken_at > asked.taken_at
        }
    }
  }
}

// Returns every picture that takes part in a contradiction.
pub fn in_conflict(exhibits: [Exhibit], flaw: Flaw) -> List<Int> {
  claim every at in result { 0 <= at < exhibits.size }
  claim every at, exhibit in exhibits {
    result.has(at) == any other in exhibits {
      contradicts(flaw, exhibit, other) or contradicts(flaw, other, exhibit)
    }
  }

  damaged = first_damaged(exhibits, flaw) else return []
  clean = last_undamaged(exhibits, flaw) else return []
  positions(exhibits, exhibit => {
    (exhibit.clears(flaw) and exhibits[damaged].taken_at <= exhibit.taken_at)
      or (exhibit.shows(flaw) and exhibit.taken_at <= exhibits[clean].taken_at)
  })
}

fn first_damaged(exhibits: [Exhibit], flaw: Flaw) -> Int? {
  claim if result is some(at) {
    is_first_damaged(exhibits, flaw, at)
  } else {
    every exhibit in exhibits { not exhibit.shows(flaw) }
  }

  positions(exhibits, exhibit => exhibit.shows(flaw)).min_by(at => exhibits[at].taken_at)
}

fn last_undamaged(exhibits: [Exhibit], flaw: Flaw) -> Int? {
  claim if result is some(at) {
    is_last_undamaged(exhibits, flaw, at)
  } else {
    every exhibit in exhibits { not exhibit.clears(flaw) }
  }

  positions(exhibits, exhibit => exhibit.clears(flaw)).max_by(at => exhibits[at].taken_at)
}

// Picks the middle one of the open pictures' times, so that either answer settles at least half of
// those times. Of the pictures that were taken then, the sharpest is the easiest to judge.
fn most_informative(exhibits: [Exhibit], open: [Int]) -> Int? {
  require every at in open { 0 <= at < exhibits.size }
  claim if result is some(next) { open.has(next) } else { open.is_empty() }
  claim if result is some(next) {
    times = times_of(exhibits, open)
    exhibits[next].taken_at == times[times.size / 2] and every at in open {
      if exhibits[at].taken_at == exhibits[next].taken_at {
        exhibits[next].view.smallest_flaw_mm <= exhibits[at].view.smallest_flaw_mm
      }
    }
  }

  times = times_of(exhibits, open)
  middle = try times.get(times.size / 2)
  open
    .filter(at => exhibits[at].taken_at == middle)
    .min_by(at => exhibits[at].view.smallest_flaw_mm)
}

fn times_of(exhibits: [Exhibit], chosen: [Int]) -> List<Moment> {
  require every at in chosen { 0 <= at < exhibits.size }
  claim result.strictly_sorted((a, b) => a < b)
  claim every at in chosen { result.has(exhibits[at].taken_at) }
  claim every time in result {
    any at in chosen { exhibits[at].taken_at == time }
  }

  var times = chosen.map(at => exhibits[at].taken_at).sorted()
  times.dedup()
  times
}

fn positions(exhibits: [Exhibit], test: pure fn(Exhibit) -> Bool) -> List<Int> {
  claim every at in result { 0 <= at < exhibits.size and test(exhibits[at]) }
  claim every at, exhibit in exhibits {
    if test(exhibit) { result.has(at) }
  }

  var found = List<Int>()
  for at, exhibit in exhibits {
    if test(exhibit) { found.push(at) }
  }

  found
}

// ## Why the middle time is the best one to ask about

proof fn middle_is_best(times: [Moment]) {
  require times.strictly_sorted((a, b) => a < b), times.size > 0
  claim worst_case_after(times, times[times.size / 2]) == times.size / 2
  claim every time in times { worst_case_after(times, time) >= times.size / 2 }

  prove every at, time in times {
    worst_case_after(times, time) == max(at, times.size - 1 - at)
  } by {
    splits_at(times, at)
  }
}

proof fn splits_at(times: [Moment], at: Int) {
  require times.strictly_sorted((a, b) => a < b), 0 <= at < times.size
  claim times.count(time => time < times[at]) == at
  claim times.count(time => time > times[at]) == times.size - 1 - at
}
