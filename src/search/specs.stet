// The terms that the search's claims use. They say what's true of each point of the spot, and are
// kept apart from the code that they judge. evidence/specs.stet says the same of the stored rows.
part of search

// Whether this point of the spot was judged undamaged, on a picture from `time` or later.
pub spec fn is_cleared(
  exhibits: [Exhibit],
  flaw: Flaw,
  x: Millimetres,
  y: Millimetres,
  time: Moment,
) -> Bool {
  any clean in exhibits {
    clean.clears(flaw) and clean.view.has_in_part(flaw, x, y) and time <= clean.taken_at
  }
}

// Whether all of the picture's part was judged undamaged, on pictures from its time or later.
pub spec fn is_covered(exhibits: [Exhibit], flaw: Flaw, exhibit: Exhibit) -> Bool {
  every x: Millimetres {
    every y: Millimetres {
      if exhibit.view.has_in_part(flaw, x, y) { is_cleared(exhibits, flaw, x, y, exhibit.taken_at) }
    }
  }
}

// Whether this picture could settle a point at a time that's in doubt.
pub spec fn could_narrow(exhibits: [Exhibit], flaw: Flaw, exhibit: Exhibit) -> Bool {
  exhibit.view.can_clear_its_part(flaw)
    and not is_covered(exhibits, flaw, exhibit)
    and every other in exhibits {
      if other.shows(flaw) { exhibit.taken_at < other.taken_at }
    }
}

// Whether it's still worth asking about this picture.
pub spec fn is_worth_asking(exhibits: [Exhibit], flaw: Flaw, exhibit: Exhibit) -> Bool {
  could_narrow(exhibits, flaw, exhibit) and exhibit.opinions.size == 0
}

// Whether these are just the pictures that would be worth asking about, had they not been judged
// `unclear`.
pub spec fn are_passed_over(exhibits: [Exhibit], flaw: Flaw, found: [Int]) -> Bool {
  (every at in found { 0 <= at < exhibits.size }) and every at, exhibit in exhibits {
    found.has(at) == (exhibit.is_unclear() and could_narrow(exhibits, flaw, exhibit))
  }
}

// Damage doesn't go away, so it can't have been in a part that was all undamaged then or later.
pub spec fn is_contradicted(exhibits: [Exhibit], flaw: Flaw, damaged: Exhibit) -> Bool {
  damaged.shows(flaw) and is_covered(exhibits, flaw, damaged)
}

pub spec fn is_contradictory(exhibits: [Exhibit], flaw: Flaw) -> Bool {
  any damaged in exhibits { is_contradicted(exhibits, flaw, damaged) }
}

// Whether `clean` speaks against some of the part of `damaged`.
pub spec fn disputes(flaw: Flaw, clean: Exhibit, damaged: Exhibit) -> Bool {
  clean.clears(flaw) and damaged.taken_at <= clean.taken_at and any x: Millimetres {
    any y: Millimetres {
      clean.view.has_in_part(flaw, x, y) and damaged.view.has_in_part(flaw, x, y)
    }
  }
}

pub spec fn is_in_conflict(exhibits: [Exhibit], flaw: Flaw, exhibit: Exhibit) -> Bool {
  is_contradicted(exhibits, flaw, exhibit) or any damaged in exhibits {
    is_contradicted(exhibits, flaw, damaged) and disputes(flaw, exhibit, damaged)
  }
}

// Whether it clears some point that no later picture does.
pub spec fn is_last_undamaged(exhibits: [Exhibit], flaw: Flaw, clean: Exhibit) -> Bool {
  clean.clears(flaw) and any x: Millimetres {
    any y: Millimetres {
      clean.view.has_in_part(flaw, x, y) and every time: Moment {
        if is_cleared(exhibits, flaw, x, y, time) { time <= clean.taken_at }
      }
    }
  }
}

// Whether every point of the spot is cleared until `time`.
pub spec fn is_all_cleared(exhibits: [Exhibit], flaw: Flaw, time: Moment) -> Bool {
  every x: Millimetres {
    every y: Millimetres {
      if flaw.area.has_point(x, y) { is_cleared(exhibits, flaw, x, y, time) }
    }
  }
}

// Whether these are just the pictures that are the last to clear some point, earliest first, and
// the whole spot is cleared until the first of them.
pub spec fn are_last_undamaged(exhibits: [Exhibit], flaw: Flaw, found: [Int]) -> Bool {
  found.size > 0
    and (every at in found { 0 <= at < exhibits.size })
    and (every at, exhibit in exhibits {
      found.has(at) == is_last_undamaged(exhibits, flaw, exhibit)
    })
    and (every at in found { exhibits[found[0]].taken_at <= exhibits[at].taken_at })
    and is_all_cleared(exhibits, flaw, exhibits[found[0]].taken_at)
}

// Whether this is a point of the spot that's never cleared.
pub spec fn is_gap(exhibits: [Exhibit], flaw: Flaw, x: Millimetres, y: Millimetres) -> Bool {
  flaw.area.has_point(x, y) and every each in exhibits {
    not (each.clears(flaw) and each.view.has_in_part(flaw, x, y))
  }
}

// Whether `box` holds every gap and has one on each of its four edges, so no smaller area would do.
pub spec fn just_holds_gaps(exhibits: [Exhibit], flaw: Flaw, box: Area) -> Bool {
  (every x: Millimetres {
    every y: Millimetres {
      if is_gap(exhibits, flaw, x, y) { box.has_point(x, y) }
    }
  })
    and (any y: Millimetres { is_gap(exhibits, flaw, box.x_mm, y) })
    and (any y: Millimetres { is_gap(exhibits, flaw, box.x_mm + box.width_mm - 0.001, y) })
    and (any x: Millimetres { is_gap(exhibits, flaw, x, box.y_mm) })
    and any x: Millimetres { is_gap(exhibits, flaw, x, box.y_mm + box.height_mm - 0.001) }
}

pub spec fn is_first_damaged(exhibits: [Exhibit], flaw: Flaw, at: Int) -> Bool {
  0 <= at < exhibits.size and exhibits[at].shows(flaw) and every other in exhibits {
    if other.shows(flaw) { exhibits[at].taken_at <= other.taken_at }
  }
}

// Whether it's withdrawn, and would set one end of a bracket.
pub spec fn is_withdrawn_end(exhibits: [Exhibit], flaw: Flaw, at: Int) -> Bool {
  0 <= at < exhibits.size
    and exhibits[at].is_withdrawn
    and (is_last_undamaged(exhibits, flaw, exhibits[at]) or is_first_damaged(exhibits, flaw, at))
}

// A picture of less than the whole spot has to wait until no whole one is worth asking about.
pub spec fn is_candidate(exhibits: [Exhibit], flaw: Flaw, exhibit: Exhibit) -> Bool {
  is_worth_asking(exhibits, flaw, exhibit)
    and (exhibit.view.can_clear_whole_spot(flaw) or every other in exhibits {
      not (is_worth_asking(exhibits, flaw, other) and other.view.can_clear_whole_spot(flaw))
    })
}

// The times of the candidates, each listed once.
pub spec fn times_in_doubt(exhibits: [Exhibit], flaw: Flaw) -> [Moment] {
  claim result.strictly_sorted((a, b) => a < b)
  claim every time: Moment {
    result.has(time) == any exhibit in exhibits {
      exhibit.taken_at == time and is_candidate(exhibits, flaw, exhibit)
    }
  }

  candidates = exhibits.filter(exhibit => is_candidate(exhibits, flaw, exhibit))
  candidates.map(exhibit => exhibit.taken_at).sorted().deduped()
}

// How many of those times are left after the less helpful answer about a picture from `asked`.
pub spec fn worst_case_after(times: [Moment], asked: Moment) -> Int {
  max(times.count(time => time < asked), times.count(time => time > asked))
}

spec fn part_size(flaw: Flaw, view: View) -> Int {
  if not view.may_show(flaw) { return 0 }
  view.part(flaw).width_mm.units * view.part(flaw).height_mm.units
}

// Whether its part is larger than the other's, or is as large and at least as sharp.
spec fn is_as_good(flaw: Flaw, view: View, other: View) -> Bool {
  part_size(flaw, view) > part_size(flaw, other)
    or (part_size(flaw, view) == part_size(flaw, other)
      and view.smallest_flaw_mm <= other.smallest_flaw_mm)
}

// It's a candidate from the middle of their times, the later if there are two. No other could leave
// fewer of those times in doubt, and none from the same time is better.
pub spec fn is_most_informative(exhibits: [Exhibit], flaw: Flaw, asked: Exhibit) -> Bool {
  times = times_in_doubt(exhibits, flaw)
  left = worst_case_after(times, asked.taken_at)
  is_candidate(exhibits, flaw, asked)
    and times.get(times.size / 2) == asked.taken_at
    and left <= times.size / 2
    and every other in exhibits {
      if is_candidate(exhibits, flaw, other) {
        left <= worst_case_after(times, other.taken_at)
          and (other.taken_at != asked.taken_at or is_as_good(flaw, asked.view, other.view))
      }
    }
}

// Whether the patch is the flaw's spot, with each point cleared just as the exhibits say.
spec fn is_spot(exhibits: [Exhibit], flaw: Flaw, spot: Patch) -> Bool {
  spot.area == flaw.area and every x: Millimetres {
    every y: Millimetres {
      every time: Moment {
        if flaw.area.has_point(x, y) {
          clearance.is_cleared(spot.clearings, x, y, time) == is_cleared(exhibits, flaw, x, y, time)
        }
      }
    }
  }
}
