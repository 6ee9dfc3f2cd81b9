// Proofs that the search doesn't hurt those who rely on it, whatever its own rules say.
part of search

// A point of the spot that has been damaged since just after `time`.
pub data Scar { x: Millimetres, y: Millimetres, time: Moment }

pub spec fn Scar.is_in(self, flaw: Flaw, exhibit: Exhibit) -> Bool {
  exhibit.view.has_in_part(flaw, @x, @y) and @time < exhibit.taken_at
}

// Whether its verdicts are right about damage at these points, however few they are, and whenever
// each appeared. A picture that's too coarse may look undamaged whenever it was taken.
pub spec fn Exhibit.is_truthful(self, flaw: Flaw, scars: [Scar]) -> Bool {
  if any scar in scars { scar.is_in(flaw, self) } {
    not (@view.smallest_flaw_mm <= flaw.size_mm and @opinions.has(:undamaged))
  } else {
    not @opinions.has(:damaged)
  }
}

// The harm to rule out: truthful verdicts never put the blame on the wrong period, however wrong
// the withdrawn pictures are. None of the damage is from before a bracket, and some is from before
// its end.
pub proof fn never_blames_the_wrong_period(exhibits: [Exhibit], flaw: Flaw, scars: [Scar]) {
  require every scar in scars { flaw.area.has_point(scar.x, scar.y) }
  require every exhibit in exhibits { exhibit.is_withdrawn or exhibit.is_truthful(flaw, scars) }
  claim if every exhibit in exhibits { exhibit.is_truthful(flaw, scars) } {
    assess(exhibits, flaw) is not :contradictory
  }

  claim if assess(exhibits, flaw) is :bracketed(clean, damaged, _) {
    (every scar in scars { exhibits[clean[0]].taken_at <= scar.time })
      and any scar in scars { scar.time < exhibits[damaged].taken_at }
  }

  // The last picture to clear a scar's point is in `cleared_by`, so it isn't withdrawn.
  if assess(exhibits, flaw) is :bracketed(clean, _, _) {
    prove every scar in scars { exhibits[clean[0]].taken_at <= scar.time } by {
      some_picture_clears_it_last(exhibits, flaw, scar.x, scar.y, exhibits[clean[0]].taken_at)
    }
  }
}

// Another harm: a bracket looks as narrow as it can be, while a picture from inside it shows the
// whole spot in enough detail.
pub proof fn hides_no_closer_picture(exhibits: [Exhibit], flaw: Flaw) {
  claim if assess(exhibits, flaw) is :bracketed(clean, damaged, listed) {
    every at, exhibit in exhibits {
      is_inside = exhibits[clean[0]].taken_at < exhibit.taken_at < exhibits[damaged].taken_at
      if is_inside and exhibit.view.can_clear_whole_spot(flaw) { listed.has(at) }
    }
  }
}

// Another harm: a question that wastes a registrar's time, or whose answer starts a contradiction.
pub proof fn either_answer_narrows_it(exhibits: [Exhibit], flaw: Flaw, next: Int, answer: Opinion) {
  require assess(exhibits, flaw) == :ask(next), answer is not :unclear

  spec asked = exhibits[next]
  spec answered = exhibits.with_item_at(next, Exhibit { ..asked, opinions: [answer] })
  claim not is_contradictory(answered, flaw)
  claim every other in answered {
    if is_worth_asking(answered, flaw, other) {
      is_worth_asking(exhibits, flaw, other)
        and if answer is :damaged {
          other.taken_at < asked.taken_at
        } else {
          other.taken_at > asked.taken_at or any x: Millimetres {
            any y: Millimetres {
              other.view.has_in_part(flaw, x, y) and not asked.view.has_in_part(flaw, x, y)
            }
          }
        }
    }
  }
}
