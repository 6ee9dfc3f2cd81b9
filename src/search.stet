// The search for when a flaw appeared. It works on plain values, and names pictures by their
// positions in the list that it's given.
import ./clearance { Clearing, Patch }
import ./coverage { Area, Flaw, Millimetres, View }

// `unclear` means that the registrar couldn't tell, as with glare on the spot.
pub type Opinion = undamaged | damaged | unclear

// A picture, with the current opinion of each registrar who has judged it. If it's withdrawn, its
// time and view may well be wrong.
pub data Exhibit { taken_at: Moment, view: View, opinions: List<Opinion>, is_withdrawn: Bool }

pub type Finding =
  // No verdict says that there's damage any longer.
  | unconfirmed
  // A picture was judged damaged, but all of its part was judged undamaged then or later.
  | contradictory
  // A verdict on this picture would narrow it down the most.
  | ask(picture: Int)
  // There's nothing left to ask, and some points were never judged undamaged.
  | never_cleared(first_damaged: Int, uncleared: Area, passed_over: List<Int>)
  // There would be a bracket, but these pictures that set its ends are withdrawn.
  | rests_on_withdrawn(pictures: List<Int>)
  // `cleared_by` has each picture that's the latest to clear some point, earliest first.
  | bracketed(cleared_by: List<Int>, first_damaged: Int, passed_over: List<Int>)

// Whether it clears its own part of the spot.
pub fn Exhibit.clears(self, flaw: Flaw) -> Bool {
  claim result
    == (@view.may_show(flaw)
      and @view.smallest_flaw_mm <= flaw.size_mm
      and any opinion in @opinions { opinion is :undamaged })

  @view.can_clear(flaw) and @opinions.has(:undamaged)
}

pub fn Exhibit.shows(self, flaw: Flaw) -> Bool {
  // A registrar who sees the damage on the spot is never ignored.
  claim if @view.face == flaw.face and @view.area.overlaps(flaw.area) {
    result == any opinion in @opinions { opinion is :damaged }
  } else {
    not result
  }

  @view.may_show(flaw) and @opinions.has(:damaged)
}

// Whether this point of the spot was judged undamaged, on a picture from `time` or later.
pub spec fn is_cleared(
  exhibits: [Exhibit],
  flaw: Flaw,
  x: Millimetres,
  y: Millimetres,
  time: Moment,
) -> Bool {
  any clean in exhibits {
    clean.clears(flaw) and clean.view.has_in_part(flaw, x, y) and time <= clean.taken_at
  }
}

// Whether all of the picture's part was judged undamaged, on pictures from its time or later.
pub spec fn is_covered(exhibits: [Exhibit], flaw: Flaw, exhibit: Exhibit) -> Bool {
  every x: Millimetres {
    every y: Millimetres {
      if exhibit.view.has_in_part(flaw, x, y) { is_cleared(exhibits, flaw, x, y, exhibit.taken_at) }
    }
  }
}

// Whether this picture could settle a point at a time that's in doubt.
pub spec fn could_narrow(exhibits: [Exhibit], flaw: Flaw, exhibit: Exhibit) -> Bool {
  exhibit.view.can_clear(flaw)
    and not is_covered(exhibits, flaw, exhibit)
    and every other in exhibits {
      if other.shows(flaw) { exhibit.taken_at < other.taken_at }
    }
}

// Whether it's still worth asking about this picture.
pub spec fn is_open(exhibits: [Exhibit], flaw: Flaw, exhibit: Exhibit) -> Bool {
  could_narrow(exhibits, flaw, exhibit) and exhibit.opinions.size == 0
}

// Whether it's been judged, and nobody could tell.
pub fn Exhibit.is_unclear(self) -> Bool {
  claim result == (@opinions.size > 0 and every opinion in @opinions { opinion is :unclear })

  not @opinions.is_empty() and @opinions.all(opinion => opinion is :unclear)
}

// Whether these are just the pictures that would be open, had they not been judged `unclear`.
pub spec fn are_passed_over(exhibits: [Exhibit], flaw: Flaw, found: [Int]) -> Bool {
  (every at in found { 0 <= at < exhibits.size }) and every at, exhibit in exhibits {
    found.has(at) == (exhibit.is_unclear() and could_narrow(exhibits, flaw, exhibit))
  }
}

// Damage doesn't go away, so it can't have been in a part that was all undamaged then or later.
pub spec fn is_contradicted(exhibits: [Exhibit], flaw: Flaw, damaged: Exhibit) -> Bool {
  damaged.shows(flaw) and is_covered(exhibits, flaw, damaged)
}

pub spec fn is_contradictory(exhibits: [Exhibit], flaw: Flaw) -> Bool {
  any damaged in exhibits { is_contradicted(exhibits, flaw, damaged) }
}

// Whether `clean` speaks against some of the part of `damaged`.
pub spec fn disputes(flaw: Flaw, clean: Exhibit, damaged: Exhibit) -> Bool {
  clean.clears(flaw) and damaged.taken_at <= clean.taken_at and any x: Millimetres {
    any y: Millimetres {
      clean.view.has_in_part(flaw, x, y) and damaged.view.has_in_part(flaw, x, y)
    }
  }
}

pub spec fn has_conflict(exhibits: [Exhibit], flaw: Flaw, exhibit: Exhibit) -> Bool {
  is_contradicted(exhibits, flaw, exhibit) or any damaged in exhibits {
    is_contradicted(exhibits, flaw, damaged) and disputes(flaw, exhibit, damaged)
  }
}

// Whether it clears some point that no later picture does.
pub spec fn is_last_undamaged(exhibits: [Exhibit], flaw: Flaw, clean: Exhibit) -> Bool {
  clean.clears(flaw) and any x: Millimetres {
    any y: Millimetres {
      clean.view.has_in_part(flaw, x, y) and every time: Moment {
        if is_cleared(exhibits, flaw, x, y, time) { time <= clean.taken_at }
      }
    }
  }
}

// Whether every point of the spot is cleared until `time`.
pub spec fn is_all_cleared(exhibits: [Exhibit], flaw: Flaw, time: Moment) -> Bool {
  every x: Millimetres {
    every y: Millimetres {
      if flaw.area.has_point(x, y) { is_cleared(exhibits, flaw, x, y, time) }
    }
  }
}

// Whether these are just the pictures that are the last to clear some point, earliest first, and
// the whole spot is cleared until the first of them.
pub spec fn are_last_undamaged(exhibits: [Exhibit], flaw: Flaw, found: [Int]) -> Bool {
  found.size > 0
    and (every at in found { 0 <= at < exhibits.size })
    and (every at, exhibit in exhibits {
      found.has(at) == is_last_undamaged(exhibits, flaw, exhibit)
    })
    and (every at in found { exhibits[found[0]].taken_at <= exhibits[at].taken_at })
    and is_all_cleared(exhibits, flaw, exhibits[found[0]].taken_at)
}

// Whether this is a point of the spot that's never cleared.
pub spec fn is_gap(exhibits: [Exhibit], flaw: Flaw, x: Millimetres, y: Millimetres) -> Bool {
  flaw.area.has_point(x, y) and every each in exhibits {
    not (each.clears(flaw) and each.view.has_in_part(flaw, x, y))
  }
}

// Whether `box` holds every gap and has one on each of its four edges, so no smaller area would do.
pub spec fn just_holds_gaps(exhibits: [Exhibit], flaw: Flaw, box: Area) -> Bool {
  (every x: Millimetres {
    every y: Millimetres {
      if is_gap(exhibits, flaw, x, y) { box.has_point(x, y) }
    }
  })
    and (any y: Millimetres { is_gap(exhibits, flaw, box.x_mm, y) })
    and (any y: Millimetres { is_gap(exhibits, flaw, box.x_mm + box.width_mm - 0.001, y) })
    and (any x: Millimetres { is_gap(exhibits, flaw, x, box.y_mm) })
    and any x: Millimetres { is_gap(exhibits, flaw, x, box.y_mm + box.height_mm - 0.001) }
}

pub spec fn is_first_damaged(exhibits: [Exhibit], flaw: Flaw, at: Int) -> Bool {
  0 <= at < exhibits.size and exhibits[at].shows(flaw) and every other in exhibits {
    if other.shows(flaw) { exhibits[at].taken_at <= other.taken_at }
  }
}

// Whether it's withdrawn, and would set one end of a bracket.
pub spec fn is_withdrawn_end(exhibits: [Exhibit], flaw: Flaw, at: Int) -> Bool {
  0 <= at < exhibits.size
    and exhibits[at].is_withdrawn
    and (is_last_undamaged(exhibits, flaw, exhibits[at]) or is_first_damaged(exhibits, flaw, at))
}

// An open picture of less than the whole spot has to wait until no whole one is left.
pub spec fn is_candidate(exhibits: [Exhibit], flaw: Flaw, exhibit: Exhibit) -> Bool {
  is_open(exhibits, flaw, exhibit)
    and (exhibit.view.can_reveal(flaw) or every other in exhibits {
      not (is_open(exhibits, flaw, other) and other.view.can_reveal(flaw))
    })
}

// The times of the candidates, each listed once.
pub spec fn times_in_doubt(exhibits: [Exhibit], flaw: Flaw) -> [Moment] {
  claim result.strictly_sorted((a, b) => a < b)
  claim every time: Moment {
    result.has(time) == any exhibit in exhibits {
      exhibit.taken_at == time and is_candidate(exhibits, flaw, exhibit)
    }
  }

  candidates = exhibits.filter(exhibit => is_candidate(exhibits, flaw, exhibit))
  candidates.map(exhibit => exhibit.taken_at).sorted().deduped()
}

// How many of those times are left after the less helpful answer about a picture from `asked`.
pub spec fn worst_case_after(times: [Moment], asked: Moment) -> Int {
  max(times.count(time => time < asked), times.count(time => time > asked))
}

spec fn part_size(flaw: Flaw, view: View) -> Int {
  if not view.may_show(flaw) { return 0 }
  view.part(flaw).width_mm.units * view.part(flaw).height_mm.units
}

// Whether its part is larger than the other's, or is as large and at least as sharp.
spec fn is_as_good(flaw: Flaw, view: View, other: View) -> Bool {
  part_size(flaw, view) > part_size(flaw, other)
    or (part_size(flaw, view) == part_size(flaw, other)
      and view.smallest_flaw_mm <= other.smallest_flaw_mm)
}

// It's a candidate from the middle of their times, the later if there are two. No other could leave
// fewer of those times in doubt, and none from the same time is better.
pub spec fn is_most_informative(exhibits: [Exhibit], flaw: Flaw, asked: Exhibit) -> Bool {
  times = times_in_doubt(exhibits, flaw)
  left = worst_case_after(times, asked.taken_at)
  is_candidate(exhibits, flaw, asked)
    and times.get(times.size / 2) == asked.taken_at
    and left <= times.size / 2
    and every other in exhibits {
      if is_candidate(exhibits, flaw, other) {
        left <= worst_case_after(times, other.taken_at)
          and (other.taken_at != asked.taken_at or is_as_good(flaw, asked.view, other.view))
      }
    }
}

pub fn assess(exhibits: [Exhibit], flaw: Flaw) -> Finding {
  claim (result is :unconfirmed) == every exhibit in exhibits { not exhibit.shows(flaw) }
  claim (result is :contradictory) == is_contradictory(exhibits, flaw)
  claim if result is :ask(next) {
    0 <= next < exhibits.size and is_open(exhibits, flaw, exhibits[next])
  }

  claim if result is :ask(next) { is_most_informative(exhibits, flaw, exhibits[next]) }
  claim if result is :never_cleared(damaged, area, unclear) {
    is_first_damaged(exhibits, flaw, damaged)
      and are_passed_over(exhibits, flaw, unclear)
      and (every exhibit in exhibits { not is_open(exhibits, flaw, exhibit) })
      and just_holds_gaps(exhibits, flaw, area)
  }

  claim if result is :rests_on_withdrawn(found) {
    found.size > 0
      and (every at: Int { found.has(at) == is_withdrawn_end(exhibits, flaw, at) })
      and (every exhibit in exhibits { not is_open(exhibits, flaw, exhibit) })
      and any time: Moment { is_all_cleared(exhibits, flaw, time) }
  }

  claim if result is :bracketed(clean, damaged, unclear) {
    are_last_undamaged(exhibits, flaw, clean)
      and is_first_damaged(exhibits, flaw, damaged)
      and are_passed_over(exhibits, flaw, unclear)
      and exhibits[clean[0]].taken_at < exhibits[damaged].taken_at
      and (every at: Int { not is_withdrawn_end(exhibits, flaw, at) })
      and every exhibit in exhibits { not is_open(exhibits, flaw, exhibit) }
  }

  damaged = first_damaged(exhibits, flaw) else return :unconfirmed
  spot = cleared_spot(exhibits, flaw)
  if not contradicted(exhibits, flaw, spot).is_empty() { return :contradictory }
  if question(exhibits, flaw, open_pictures(exhibits, flaw, spot, damaged)) is some(next) {
    return :ask(next)
  }

  unclear = passed_over(exhibits, flaw, spot, damaged)
  if uncleared(exhibits, flaw, spot) is some(area) { return :never_cleared(damaged, area, unclear) }
  withdrawn = withdrawn_ends(exhibits, flaw, spot, damaged)
  if not withdrawn.is_empty() { return :rests_on_withdrawn(withdrawn) }

  // The first damaged picture isn't contradicted, so the bracket starts before it.
  prove not is_covered(exhibits, flaw, exhibits[damaged])
  prove every time: Moment {
    if is_all_cleared(exhibits, flaw, time) { time < exhibits[damaged].taken_at }
  }

  :bracketed(last_undamaged(exhibits, flaw, spot), damaged, unclear)
}

// A point of the spot that has been damaged since just after `time`.
pub data Scar { x: Millimetres, y: Millimetres, time: Moment }

pub spec fn Scar.is_in(self, flaw: Flaw, exhibit: Exhibit) -> Bool {
  exhibit.view.has_in_part(flaw, @x, @y) and @time < exhibit.taken_at
}

// Whether its verdicts are right about damage at these points, however few they are, and whenever
// each appeared. A picture that's too coarse may look undamaged whenever it was taken.
pub spec fn Exhibit.is_truthful(self, flaw: Flaw, scars: [Scar]) -> Bool {
  if any scar in scars { scar.is_in(flaw, self) } {
    not (@view.smallest_flaw_mm <= flaw.size_mm and @opinions.has(:undamaged))
  } else {
    not @opinions.has(:damaged)
  }
}

// The harm to rule out: truthful verdicts never put the blame on the wrong period, however wrong
// the withdrawn pictures are. None of the damage is from before a bracket, and some is from before
// its end.
pub proof fn never_blames_the_wrong_period(exhibits: [Exhibit], flaw: Flaw, scars: [Scar]) {
  require every scar in scars { flaw.area.has_point(scar.x, scar.y) }
  require every exhibit in exhibits { exhibit.is_withdrawn or exhibit.is_truthful(flaw, scars) }
  claim if every exhibit in exhibits { exhibit.is_truthful(flaw, scars) } {
    assess(exhibits, flaw) is not :contradictory
  }

  claim if assess(exhibits, flaw) is :bracketed(clean, damaged, _) {
    (every scar in scars { exhibits[clean[0]].taken_at <= scar.time })
      and any scar in scars { scar.time < exhibits[damaged].taken_at }
  }

  // The last picture to clear a scar's point is in `cleared_by`, so it isn't withdrawn.
  if assess(exhibits, flaw) is :bracketed(clean, _, _) {
    prove every scar in scars { exhibits[clean[0]].taken_at <= scar.time } by {
      some_picture_clears_it_last(exhibits, flaw, scar.x, scar.y, exhibits[clean[0]].taken_at)
    }
  }
}

// Another harm: a bracket looks as narrow as it can be, while a picture from inside it shows the
// whole spot in enough detail.
pub proof fn hides_no_closer_picture(exhibits: [Exhibit], flaw: Flaw) {
  claim if assess(exhibits, flaw) is :bracketed(clean, damaged, listed) {
    every at, exhibit in exhibits {
      is_inside = exhibits[clean[0]].taken_at < exhibit.taken_at < exhibits[damaged].taken_at
      if is_inside and exhibit.view.can_reveal(flaw) { listed.has(at) }
    }
  }
}

// Another harm: a question that wastes a registrar's time, or whose answer starts a contradiction.
pub proof fn either_answer_narrows_it(exhibits: [Exhibit], flaw: Flaw, next: Int, answer: Opinion) {
  require assess(exhibits, flaw) == :ask(next), answer is not :unclear

  spec asked = exhibits[next]
  spec answered = exhibits.with_item_at(next, Exhibit { ..asked, opinions: [answer] })
  claim not is_contradictory(answered, flaw)
  claim every other in answered {
    if is_open(answered, flaw, other) {
      is_open(exhibits, flaw, other)
        and if answer is :damaged {
          other.taken_at < asked.taken_at
        } else {
          other.taken_at > asked.taken_at or any x: Millimetres {
            any y: Millimetres {
              other.view.has_in_part(flaw, x, y) and not asked.view.has_in_part(flaw, x, y)
            }
          }
        }
    }
  }
}

// Returns every picture that takes part in a contradiction.
pub fn in_conflict(exhibits: [Exhibit], flaw: Flaw) -> List<Int> {
  claim every at in result { 0 <= at < exhibits.size }
  claim every at, exhibit in exhibits { result.has(at) == has_conflict(exhibits, flaw, exhibit) }

  spot = cleared_spot(exhibits, flaw)
  disputed =
    contradicted(exhibits, flaw, spot).map(at => exhibits[at]).sorted_by(each => each.taken_at)
  prove every each in disputed { exhibits.has(each) and is_contradicted(exhibits, flaw, each) }
  prove every each in exhibits {
    if is_contradicted(exhibits, flaw, each) { disputed.has(each) }
  }

  positions(exhibits, exhibit => {
    (exhibit.shows(flaw) and exhibit.is_covered_in(spot, flaw))
      or exhibit.disputes_any(disputed, flaw)
  })
}

// `damaged` is in order of time, so that for a picture of the whole spot this ends at once.
fn Exhibit.disputes_any(self, damaged: [Exhibit], flaw: Flaw) -> Bool {
  spec is_in_order = every j in 0..damaged.size {
    every i in 0..j { damaged[i].taken_at <= damaged[j].taken_at }
  }

  claim if is_in_order and every each in damaged { each.shows(flaw) } {
    result == any each in damaged { disputes(flaw, self, each) }
  }

  if not @clears(flaw) { return false }
  part = @view.part(flaw)
  earliest = damaged.first_where(each => each.view.area.overlaps(part)) else return false
  earliest.taken_at <= @taken_at
}

// Whether the patch is the flaw's spot, with each point cleared just as the exhibits say.
spec fn is_spot(exhibits: [Exhibit], flaw: Flaw, spot: Patch) -> Bool {
  spot.area == flaw.area and every x: Millimetres {
    every y: Millimetres {
      every time: Moment {
        if flaw.area.has_point(x, y) {
          clearance.is_cleared(spot.clearings, x, y, time) == is_cleared(exhibits, flaw, x, y, time)
        }
      }
    }
  }
}

fn cleared_spot(exhibits: [Exhibit], flaw: Flaw) -> Patch {
  claim is_spot(exhibits, flaw, result)

  clean = exhibits.filter(exhibit => exhibit.clears(flaw))
  clearance.of(flaw.area, clean.map(each => Clearing { area: each.view.area, time: each.taken_at }))
}

fn Exhibit.is_covered_in(self, spot: Patch, flaw: Flaw) -> Bool {
  require @view.may_show(flaw), spot.area == flaw.area
  claim every exhibits: List<Exhibit> {
    if is_spot(exhibits, flaw, spot) { result == is_covered(exhibits, flaw, self) }
  }

  clearance.reaches(spot.cleared_until(@view.part(flaw)), @taken_at)
}

fn contradicted(exhibits: [Exhibit], flaw: Flaw, spot: Patch) -> List<Int> {
  proved require is_spot(exhibits, flaw, spot)
  claim every at in result { 0 <= at < exhibits.size }
  claim every at, exhibit in exhibits { result.has(at) == is_contradicted(exhibits, flaw, exhibit) }

  positions(exhibits, exhibit => exhibit.shows(flaw) and exhibit.is_covered_in(spot, flaw))
}

fn open_pictures(exhibits: [Exhibit], flaw: Flaw, spot: Patch, damaged: Int) -> List<Int> {
  proved require is_spot(exhibits, flaw, spot) and is_first_damaged(exhibits, flaw, damaged)
  claim every at in result { 0 <= at < exhibits.size }
  claim every at, exhibit in exhibits { result.has(at) == is_open(exhibits, flaw, exhibit) }

  end = exhibits[damaged].taken_at
  positions(exhibits, exhibit => exhibit.opinions.is_empty() and exhibit.narrows(spot, flaw, end))
}

fn passed_over(exhibits: [Exhibit], flaw: Flaw, spot: Patch, damaged: Int) -> List<Int> {
  proved require is_spot(exhibits, flaw, spot) and is_first_damaged(exhibits, flaw, damaged)
  claim are_passed_over(exhibits, flaw, result)

  end = exhibits[damaged].taken_at
  positions(exhibits, exhibit => exhibit.is_unclear() and exhibit.narrows(spot, flaw, end))
}

// Whether a clear verdict on it would narrow down damage that was first seen at `end`.
fn Exhibit.narrows(self, spot: Patch, flaw: Flaw, end: Moment) -> Bool {
  require spot.area == flaw.area

  @taken_at < end and @view.can_clear(flaw) and not @is_covered_in(spot, flaw)
}

// Chooses one of the open pictures, and one of the whole spot if there is any.
fn question(exhibits: [Exhibit], flaw: Flaw, open: List<Int>) -> Int? {
  proved require every at in open { 0 <= at < exhibits.size }
  proved require every at, exhibit in exhibits { open.has(at) == is_open(exhibits, flaw, exhibit) }
  claim if result is some(next) {
    0 <= next < exhibits.size and is_most_informative(exhibits, flaw, exhibits[next])
  } else {
    every exhibit in exhibits { not is_open(exhibits, flaw, exhibit) }
  }

  whole = open.filter(at => exhibits[at].view.can_reveal(flaw))
  candidates = if whole.is_empty() { open } else { whole }
  prove every at in candidates { 0 <= at < exhibits.size }
  prove every at, exhibit in exhibits {
    candidates.has(at) == is_candidate(exhibits, flaw, exhibit)
  }

  next = try most_informative(exhibits, flaw, candidates)
  spec times = times_in_doubt(exhibits, flaw)
  prove every time in times { times_of(exhibits, candidates).has(time) }
  prove every time in times_of(exhibits, candidates) { times.has(time) }
  proof same_members_sorted(times, times_of(exhibits, candidates), (a, b) => a < b)
  proof middle_is_best(times)
  next
}

fn uncleared(exhibits: [Exhibit], flaw: Flaw, spot: Patch) -> Area? {
  proved require is_spot(exhibits, flaw, spot)
  claim if result is some(area) {
    just_holds_gaps(exhibits, flaw, area)
  } else {
    any time: Moment { is_all_cleared(exhibits, flaw, time) }
  }

  prove every x: Millimetres {
    every y: Millimetres {
      if flaw.area.has_point(x, y) {
        (any each in spot.clearings { each.area.has_point(x, y) })
          == any clean in exhibits { clean.clears(flaw) and clean.view.has_in_part(flaw, x, y) }
      }
    }
  } by {
    prove every each in spot.clearings {
      if each.area.has_point(x, y) { is_cleared(exhibits, flaw, x, y, each.time) }
    }

    prove every clean in exhibits {
      if clean.clears(flaw) and clean.view.has_in_part(flaw, x, y) {
        clearance.is_cleared(spot.clearings, x, y, clean.taken_at)
      }
    }
  }

  prove every x: Millimetres {
    every y: Millimetres {
      clearance.is_gap(spot.clearings, spot.area, x, y) == is_gap(exhibits, flaw, x, y)
    }
  }

  spot.uncleared()
}

fn first_damaged(exhibits: [Exhibit], flaw: Flaw) -> Int? {
  claim if result is some(at) {
    is_first_damaged(exhibits, flaw, at)
  } else {
    every exhibit in exhibits { not exhibit.shows(flaw) }
  }

  positions(exhibits, exhibit => exhibit.shows(flaw)).min_by(at => exhibits[at].taken_at)
}

// All of a clean picture's part is cleared until its time or later. So it's the last to clear some
// point just if that part isn't all cleared any longer.
fn Exhibit.is_last_in(self, spot: Patch, flaw: Flaw) -> Bool {
  require spot.area == flaw.area
  claim every exhibits: List<Exhibit> {
    if is_spot(exhibits, flaw, spot) and exhibits.has(self) {
      result == is_last_undamaged(exhibits, flaw, self)
    }
  }

  @clears(flaw) and spot.cleared_until(@view.part(flaw)) == @taken_at
}

fn last_undamaged(exhibits: [Exhibit], flaw: Flaw, spot: Patch) -> List<Int> {
  proved require is_spot(exhibits, flaw, spot)
  proved require any time: Moment { is_all_cleared(exhibits, flaw, time) }
  claim are_last_undamaged(exhibits, flaw, result)

  last = positions(exhibits, exhibit => exhibit.is_last_in(spot, flaw))
  prove every at, exhibit in exhibits { last.has(at) == is_last_undamaged(exhibits, flaw, exhibit) }
  proof some_picture_starts_it(exhibits, flaw, spot)
  last.sorted_by(at => exhibits[at].taken_at)
}

fn withdrawn_ends(exhibits: [Exhibit], flaw: Flaw, spot: Patch, damaged: Int) -> List<Int> {
  proved require is_spot(exhibits, flaw, spot) and is_first_damaged(exhibits, flaw, damaged)
  claim every at: Int { result.has(at) == is_withdrawn_end(exhibits, flaw, at) }

  end = exhibits[damaged].taken_at
  positions(exhibits, exhibit => {
    exhibit.is_withdrawn
      and (exhibit.is_last_in(spot, flaw) or (exhibit.shows(flaw) and exhibit.taken_at == end))
  })
}

// Picks the middle one of the open pictures' times, so that either answer settles at least half of
// those times. Of the pictures that were taken then, the largest part settles the most, and the
// sharpest is the easiest to judge.
fn most_informative(exhibits: [Exhibit], flaw: Flaw, open: [Int]) -> Int? {
  require every at in open { 0 <= at < exhibits.size and exhibits[at].view.may_show(flaw) }
  claim if result is some(next) { open.has(next) } else { open.is_empty() }
  claim if result is some(next) {
    times = times_of(exhibits, open)
    exhibits[next].taken_at == times[times.size / 2] and every at in open {
      if exhibits[at].taken_at == exhibits[next].taken_at {
        is_as_good(flaw, exhibits[next].view, exhibits[at].view)
      }
    }
  }

  times = times_of(exhibits, open)
  middle = try times.get(times.size / 2)
  open.filter(at => exhibits[at].taken_at == middle).min_by(at => {
    part = exhibits[at].view.part(flaw)
    (-part.width_mm.units * part.height_mm.units, exhibits[at].view.smallest_flaw_mm)
  })
}

fn times_of(exhibits: [Exhibit], chosen: [Int]) -> List<Moment> {
  require every at in chosen { 0 <= at < exhibits.size }
  claim result.strictly_sorted((a, b) => a < b)
  claim every at in chosen { result.has(exhibits[at].taken_at) }
  claim every time in result {
    any at in chosen { exhibits[at].taken_at == time }
  }

  var times = chosen.map(at => exhibits[at].taken_at).sorted()
  times.dedup()
  times
}

fn positions(exhibits: [Exhibit], test: pure fn(Exhibit) -> Bool) -> List<Int> {
  claim every at in result { 0 <= at < exhibits.size and test(exhibits[at]) }
  claim every at, exhibit in exhibits {
    if test(exhibit) { result.has(at) }
  }

  var found = List<Int>()
  for at, exhibit in exhibits {
    if test(exhibit) { found.push(at) }
  }

  found
}

// ## Why the middle time is the best one to ask about

proof fn middle_is_best(times: [Moment]) {
  require times.strictly_sorted((a, b) => a < b), times.size > 0
  claim worst_case_after(times, times[times.size / 2]) == times.size / 2
  claim every time in times { worst_case_after(times, time) >= times.size / 2 }

  prove every at, time in times {
    worst_case_after(times, time) == max(at, times.size - 1 - at)
  } by {
    splits_at(times, at)
  }
}

proof fn splits_at(times: [Moment], at: Int) {
  require times.strictly_sorted((a, b) => a < b), 0 <= at < times.size
  claim times.count(time => time < times[at]) == at
  claim times.count(time => time > times[at]) == times.size - 1 - at
}

// ## Why a bracket has a start

// The point that's cleared least has a latest picture, and every other point is cleared until then.
proof fn some_picture_starts_it(exhibits: [Exhibit], flaw: Flaw, spot: Patch) {
  require is_spot(exhibits, flaw, spot)
  require any time: Moment { is_all_cleared(exhibits, flaw, time) }
  claim any clean in exhibits {
    is_last_undamaged(exhibits, flaw, clean) and is_all_cleared(exhibits, flaw, clean.taken_at)
  }

  spec until = spot.cleared_until(spot.area)
  if until is some(start) {
    prove is_all_cleared(exhibits, flaw, start)
    prove every x: Millimetres {
      every y: Millimetres {
        if flaw.area.has_point(x, y) and clearance.lasts(spot.clearings, x, y, until) {
          any clean in exhibits {
            is_last_undamaged(exhibits, flaw, clean) and clean.taken_at == start
          }
        }
      }
    } by {
      prove every time: Moment {
        if is_cleared(exhibits, flaw, x, y, time) { time <= start }
      }

      prove every clean in exhibits {
        if clean.clears(flaw) and clean.view.has_in_part(flaw, x, y) and start <= clean.taken_at {
          is_cleared(exhibits, flaw, x, y, clean.taken_at)
            and clean.taken_at == start
            and is_last_undamaged(exhibits, flaw, clean)
        }
      }
    }
  }
}

// ## Why a cleared point has a last picture

proof fn some_picture_clears_it_last(
  exhibits: [Exhibit],
  flaw: Flaw,
  x: Millimetres,
  y: Millimetres,
  time: Moment,
) {
  require is_cleared(exhibits, flaw, x, y, time)
  claim any clean in exhibits {
    is_last_undamaged(exhibits, flaw, clean)
      and clean.view.has_in_part(flaw, x, y)
      and time <= clean.taken_at
  }

  spec clearing = exhibits.filter(each => each.clears(flaw) and each.view.has_in_part(flaw, x, y))
  if clearing.max_by(each => each.taken_at) is some(last) {
    prove every other: Moment {
      if is_cleared(exhibits, flaw, x, y, other) { other <= last.taken_at }
    }
  }
}
