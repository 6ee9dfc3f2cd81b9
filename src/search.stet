// The search for when a flaw appeared. It works on plain values, and names pictures by their
// positions in the list that it's given. search/specs.stet defines the terms in its claims,
// search/harms.stet proves that it does no harm, and search/lemmas.stet has the longer proofs.
part search/specs, search/harms, search/lemmas

import ./clearance { Clearing, Patch }
import ./coverage { Area, Flaw, Millimetres, View }

// `unclear` means that the registrar couldn't tell, as with glare on the spot.
pub type Opinion = undamaged | damaged | unclear

// A picture, with the current opinion of each registrar who has judged it. If it's withdrawn, its
// time and view may well be wrong.
pub data Exhibit { taken_at: Moment, view: View, opinions: List<Opinion>, is_withdrawn: Bool }

pub type Finding =
  // No verdict says that there's damage any longer.
  | unconfirmed
  // A picture was judged damaged, but all of its part was judged undamaged then or later.
  | contradictory
  // A verdict on this picture would narrow it down the most.
  | ask(picture: Int)
  // There's nothing left to ask, and some points were never judged undamaged.
  | never_cleared(first_damaged: Int, uncleared: Area, passed_over: List<Int>)
  // There would be a bracket, but these pictures that set its ends are withdrawn.
  | rests_on_withdrawn(pictures: List<Int>)
  // `cleared_by` has each picture that's the latest to clear some point, earliest first.
  | bracketed(cleared_by: List<Int>, first_damaged: Int, passed_over: List<Int>)

pub fn assess(exhibits: [Exhibit], flaw: Flaw) -> Finding {
  claim (result is :unconfirmed) == every exhibit in exhibits { not exhibit.shows(flaw) }
  claim (result is :contradictory) == is_contradictory(exhibits, flaw)
  claim if result is :ask(next) {
    0 <= next < exhibits.size and is_worth_asking(exhibits, flaw, exhibits[next])
  }

  claim if result is :ask(next) { is_most_informative(exhibits, flaw, exhibits[next]) }
  claim if result is :never_cleared(damaged, area, unclear) {
    is_first_damaged(exhibits, flaw, damaged)
      and are_passed_over(exhibits, flaw, unclear)
      and (every exhibit in exhibits { not is_worth_asking(exhibits, flaw, exhibit) })
      and just_holds_gaps(exhibits, flaw, area)
  }

  claim if result is :rests_on_withdrawn(found) {
    found.size > 0
      and (every at: Int { found.has(at) == is_withdrawn_end(exhibits, flaw, at) })
      and (every exhibit in exhibits { not is_worth_asking(exhibits, flaw, exhibit) })
      and any time: Moment { is_all_cleared(exhibits, flaw, time) }
  }

  claim if result is :bracketed(clean, damaged, unclear) {
    are_last_undamaged(exhibits, flaw, clean)
      and is_first_damaged(exhibits, flaw, damaged)
      and are_passed_over(exhibits, flaw, unclear)
      and exhibits[clean[0]].taken_at < exhibits[damaged].taken_at
      and (every at: Int { not is_withdrawn_end(exhibits, flaw, at) })
      and every exhibit in exhibits { not is_worth_asking(exhibits, flaw, exhibit) }
  }

  damaged = first_damaged(exhibits, flaw) else return :unconfirmed
  spot = cleared_spot(exhibits, flaw)
  if not contradicted(exhibits, flaw, spot).is_empty() { return :contradictory }
  if question(exhibits, flaw, worth_asking(exhibits, flaw, spot, damaged)) is some(next) {
    return :ask(next)
  }

  unclear = passed_over(exhibits, flaw, spot, damaged)
  if uncleared(exhibits, flaw, spot) is some(area) { return :never_cleared(damaged, area, unclear) }
  withdrawn = withdrawn_ends(exhibits, flaw, spot, damaged)
  if not withdrawn.is_empty() { return :rests_on_withdrawn(withdrawn) }

  // The first damaged picture isn't contradicted.
  prove not is_covered(exhibits, flaw, exhibits[damaged])

  // So the bracket starts before it.
  prove every time: Moment {
    if is_all_cleared(exhibits, flaw, time) { time < exhibits[damaged].taken_at }
  }

  :bracketed(last_undamaged(exhibits, flaw, spot), damaged, unclear)
}

// ## The steps of `assess`, in order

fn first_damaged(exhibits: [Exhibit], flaw: Flaw) -> Int? {
  claim if result is some(at) {
    is_first_damaged(exhibits, flaw, at)
  } else {
    every exhibit in exhibits { not exhibit.shows(flaw) }
  }

  positions(exhibits, exhibit => exhibit.shows(flaw)).min_by(at => exhibits[at].taken_at)
}

fn cleared_spot(exhibits: [Exhibit], flaw: Flaw) -> Patch {
  claim is_spot(exhibits, flaw, result)

  clean = exhibits.filter(exhibit => exhibit.clears(flaw))
  clearance.of(flaw.area, clean.map(each => Clearing { area: each.view.area, time: each.taken_at }))
}

fn contradicted(exhibits: [Exhibit], flaw: Flaw, spot: Patch) -> List<Int> {
  proved require is_spot(exhibits, flaw, spot)
  claim every at in result { 0 <= at < exhibits.size }
  claim every at, exhibit in exhibits { result.has(at) == is_contradicted(exhibits, flaw, exhibit) }

  positions(exhibits, exhibit => exhibit.shows(flaw) and exhibit.is_covered_in(spot, flaw))
}

fn worth_asking(exhibits: [Exhibit], flaw: Flaw, spot: Patch, damaged: Int) -> List<Int> {
  proved require is_spot(exhibits, flaw, spot) and is_first_damaged(exhibits, flaw, damaged)
  claim every at in result { 0 <= at < exhibits.size }
  claim every at, exhibit in exhibits { result.has(at) == is_worth_asking(exhibits, flaw, exhibit) }

  end = exhibits[damaged].taken_at
  positions(exhibits, exhibit => exhibit.opinions.is_empty() and exhibit.narrows(spot, flaw, end))
}

// Chooses one of the pictures that are worth asking about, and one of the whole spot if there is
// any.
fn question(exhibits: [Exhibit], flaw: Flaw, worthwhile: List<Int>) -> Int? {
  proved require every at in worthwhile { 0 <= at < exhibits.size }
  proved require every at, exhibit in exhibits {
    worthwhile.has(at) == is_worth_asking(exhibits, flaw, exhibit)
  }

  claim if result is some(next) {
    0 <= next < exhibits.size and is_most_informative(exhibits, flaw, exhibits[next])
  } else {
    every exhibit in exhibits { not is_worth_asking(exhibits, flaw, exhibit) }
  }

  whole = worthwhile.filter(at => exhibits[at].view.can_clear_whole_spot(flaw))
  candidates = if whole.is_empty() { worthwhile } else { whole }
  prove every at in candidates { 0 <= at < exhibits.size }
  prove every at, exhibit in exhibits {
    candidates.has(at) == is_candidate(exhibits, flaw, exhibit)
  }

  next = try most_informative(exhibits, flaw, candidates)
  spec times = times_in_doubt(exhibits, flaw)
  prove every time in times { times_of(exhibits, candidates).has(time) }
  prove every time in times_of(exhibits, candidates) { times.has(time) }
  proof same_members_sorted(times, times_of(exhibits, candidates), (a, b) => a < b)
  proof middle_is_best(times)
  next
}

// Picks the middle one of the candidates' times, so that either answer settles at least half of
// those times. Of the pictures that were taken then, the largest part settles the most, and the
// sharpest is the easiest to judge.
fn most_informative(exhibits: [Exhibit], flaw: Flaw, candidates: [Int]) -> Int? {
  require every at in candidates { 0 <= at < exhibits.size and exhibits[at].view.may_show(flaw) }
  claim if result is some(next) { candidates.has(next) } else { candidates.is_empty() }
  claim if result is some(next) {
    times = times_of(exhibits, candidates)
    exhibits[next].taken_at == times[times.size / 2] and every at in candidates {
      if exhibits[at].taken_at == exhibits[next].taken_at {
        is_as_good(flaw, exhibits[next].view, exhibits[at].view)
      }
    }
  }

  times = times_of(exhibits, candidates)
  middle = try times.get(times.size / 2)
  candidates.filter(at => exhibits[at].taken_at == middle).min_by(at => {
    part = exhibits[at].view.part(flaw)
    (-part.width_mm.units * part.height_mm.units, exhibits[at].view.smallest_flaw_mm)
  })
}

fn times_of(exhibits: [Exhibit], chosen: [Int]) -> List<Moment> {
  require every at in chosen { 0 <= at < exhibits.size }
  claim result.strictly_sorted((a, b) => a < b)
  claim every at in chosen { result.has(exhibits[at].taken_at) }
  claim every time in result {
    any at in chosen { exhibits[at].taken_at == time }
  }

  var times = chosen.map(at => exhibits[at].taken_at).sorted()
  times.dedup()
  times
}

fn passed_over(exhibits: [Exhibit], flaw: Flaw, spot: Patch, damaged: Int) -> List<Int> {
  proved require is_spot(exhibits, flaw, spot) and is_first_damaged(exhibits, flaw, damaged)
  claim are_passed_over(exhibits, flaw, result)

  end = exhibits[damaged].taken_at
  positions(exhibits, exhibit => exhibit.is_unclear() and exhibit.narrows(spot, flaw, end))
}

fn uncleared(exhibits: [Exhibit], flaw: Flaw, spot: Patch) -> Area? {
  proved require is_spot(exhibits, flaw, spot)
  claim if result is some(area) {
    just_holds_gaps(exhibits, flaw, area)
  } else {
    any time: Moment { is_all_cleared(exhibits, flaw, time) }
  }

  prove every x: Millimetres {
    every y: Millimetres {
      if flaw.area.has_point(x, y) {
        (any each in spot.clearings { each.area.has_point(x, y) })
          == any clean in exhibits { clean.clears(flaw) and clean.view.has_in_part(flaw, x, y) }
      }
    }
  } by {
    prove every each in spot.clearings {
      if each.area.has_point(x, y) { is_cleared(exhibits, flaw, x, y, each.time) }
    }

    prove every clean in exhibits {
      if clean.clears(flaw) and clean.view.has_in_part(flaw, x, y) {
        clearance.is_cleared(spot.clearings, x, y, clean.taken_at)
      }
    }
  }

  prove every x: Millimetres {
    every y: Millimetres {
      clearance.is_gap(spot.clearings, spot.area, x, y) == is_gap(exhibits, flaw, x, y)
    }
  }

  spot.uncleared()
}

fn withdrawn_ends(exhibits: [Exhibit], flaw: Flaw, spot: Patch, damaged: Int) -> List<Int> {
  proved require is_spot(exhibits, flaw, spot) and is_first_damaged(exhibits, flaw, damaged)
  claim every at: Int { result.has(at) == is_withdrawn_end(exhibits, flaw, at) }

  end = exhibits[damaged].taken_at
  positions(exhibits, exhibit => {
    exhibit.is_withdrawn
      and (exhibit.is_last_in(spot, flaw) or (exhibit.shows(flaw) and exhibit.taken_at == end))
  })
}

fn last_undamaged(exhibits: [Exhibit], flaw: Flaw, spot: Patch) -> List<Int> {
  proved require is_spot(exhibits, flaw, spot)
  proved require any time: Moment { is_all_cleared(exhibits, flaw, time) }
  claim are_last_undamaged(exhibits, flaw, result)

  last = positions(exhibits, exhibit => exhibit.is_last_in(spot, flaw))
  prove every at, exhibit in exhibits { last.has(at) == is_last_undamaged(exhibits, flaw, exhibit) }
  proof some_picture_starts_it(exhibits, flaw, spot)
  last.sorted_by(at => exhibits[at].taken_at)
}

// ## The pictures that a contradiction shows

// Returns every picture that takes part in a contradiction.
pub fn in_conflict(exhibits: [Exhibit], flaw: Flaw) -> List<Int> {
  claim every at in result { 0 <= at < exhibits.size }
  claim every at, exhibit in exhibits { result.has(at) == is_in_conflict(exhibits, flaw, exhibit) }

  spot = cleared_spot(exhibits, flaw)
  disputed =
    contradicted(exhibits, flaw, spot).map(at => exhibits[at]).sorted_by(each => each.taken_at)
  prove every each in disputed { exhibits.has(each) and is_contradicted(exhibits, flaw, each) }
  prove every each in exhibits {
    if is_contradicted(exhibits, flaw, each) { disputed.has(each) }
  }

  positions(exhibits, exhibit => {
    (exhibit.shows(flaw) and exhibit.is_covered_in(spot, flaw))
      or exhibit.disputes_any(disputed, flaw)
  })
}

// `damaged` is in order of time, so that for a picture of the whole spot this ends at once.
fn Exhibit.disputes_any(self, damaged: [Exhibit], flaw: Flaw) -> Bool {
  spec is_in_order = every j in 0..damaged.size {
    every i in 0..j { damaged[i].taken_at <= damaged[j].taken_at }
  }

  claim if is_in_order and every each in damaged { each.shows(flaw) } {
    result == any each in damaged { disputes(flaw, self, each) }
  }

  if not @clears(flaw) { return false }
  part = @view.part(flaw)
  earliest = damaged.first_where(each => each.view.area.overlaps(part)) else return false
  earliest.taken_at <= @taken_at
}

// ## What one picture says

// Whether it clears its own part of the spot.
pub fn Exhibit.clears(self, flaw: Flaw) -> Bool {
  claim result
    == (@view.may_show(flaw)
      and @view.smallest_flaw_mm <= flaw.size_mm
      and any opinion in @opinions { opinion is :undamaged })

  @view.can_clear_its_part(flaw) and @opinions.has(:undamaged)
}

pub fn Exhibit.shows(self, flaw: Flaw) -> Bool {
  // A registrar who sees the damage on the spot is never ignored.
  claim if @view.face == flaw.face and @view.area.overlaps(flaw.area) {
    result == any opinion in @opinions { opinion is :damaged }
  } else {
    not result
  }

  @view.may_show(flaw) and @opinions.has(:damaged)
}

// Whether it's been judged, and nobody could tell.
pub fn Exhibit.is_unclear(self) -> Bool {
  claim result == (@opinions.size > 0 and every opinion in @opinions { opinion is :unclear })

  not @opinions.is_empty() and @opinions.all(opinion => opinion is :unclear)
}

fn Exhibit.is_covered_in(self, spot: Patch, flaw: Flaw) -> Bool {
  require @view.may_show(flaw), spot.area == flaw.area
  claim every exhibits: List<Exhibit> {
    if is_spot(exhibits, flaw, spot) { result == is_covered(exhibits, flaw, self) }
  }

  clearance.reaches(spot.cleared_until(@view.part(flaw)), @taken_at)
}

// Whether a clear verdict on it would narrow down damage that was first seen at `end`.
fn Exhibit.narrows(self, spot: Patch, flaw: Flaw, end: Moment) -> Bool {
  require spot.area == flaw.area

  @taken_at < end and @view.can_clear_its_part(flaw) and not @is_covered_in(spot, flaw)
}

// All of a clean picture's part is cleared until its time or later. So it's the last to clear some
// point just if that part isn't all cleared any longer.
fn Exhibit.is_last_in(self, spot: Patch, flaw: Flaw) -> Bool {
  require spot.area == flaw.area
  claim every exhibits: List<Exhibit> {
    if is_spot(exhibits, flaw, spot) and exhibits.has(self) {
      result == is_last_undamaged(exhibits, flaw, self)
    }
  }

  @clears(flaw) and spot.cleared_until(@view.part(flaw)) == @taken_at
}

fn positions(exhibits: [Exhibit], test: pure fn(Exhibit) -> Bool) -> List<Int> {
  claim every at in result { 0 <= at < exhibits.size and test(exhibits[at]) }
  claim every at, exhibit in exhibits {
    if test(exhibit) { result.has(at) }
  }

  var found = List<Int>()
  for at, exhibit in exhibits {
    if test(exhibit) { found.push(at) }
  }

  found
}
