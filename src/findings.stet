// The route that says what the evidence shows about some damage, or what to judge next. A finding
// is never saved, so it takes in every picture, verdict and handover that has been recorded so far.
import format
import json { Json }
import server/http { Request, SignedIn }
import server/verbs { Verbs }
import ./access { Viewer }
import ./coverage { Area, Length }
import ./custody { are_legs_between, had_custody, LegReply }
import ./damages { stored_flaw }
import ./evidence {
  are_passed_over, Evidence, has_no_question, is_all_cleared, is_first_damaged, is_in_conflict,
  is_last_undamaged, is_withdrawn_end, is_worth_asking, Judged, just_holds_gaps, seen_at,
}
import ./overlaps
import ./pictures { PictureReply, stored_picture }
import ./search
import ./standing { counts, Standing }
import ./state { database, State }
import ./withdrawals { is_withdrawn, is_withdrawn_from }

pub fn add_routes(edit router: http.Router<Text>) {
  // With every leg at its longest, a reply takes over half of the usual CPU limit to write.
  router.with(http.Options { cpu: 2s }, group => {
    group.read("GET /loans/:loan/damages/:id/finding", show)
  })
}

// `overlapping` has the ids of other marks, which may be of the same flaw, and `withdrawn_pictures`
// has those of pictures that may show it.
data Report is Json {
  finding: format.Flat<FindingReply>,
  size_mm: Length,
  overlapping: List<Text>,
  withdrawn_pictures: List<Text>,
}

// Only a Bracket has room for a period or a custodian.
type FindingReply =
  | unconfirmed
  | contradictory(Contradiction)
  | needs_verdict(Question)
  | never_cleared(NeverCleared)
  | rests_on_withdrawn(WithdrawnEnds)
  | bracketed(Bracket)

FindingReply is Json { tag = :member("status") }

data Contradiction { conflicting: List<Judged> }
data Question { picture: PictureReply, look_at: Area }
data NeverCleared { first_damaged: Judged, uncleared: Area, passed_over: List<Text> }
data WithdrawnEnds { pictures: List<Judged> }

data Bracket {
  last_undamaged: Judged,
  first_damaged: Judged,
  cleared_by: List<Judged>,
  custodians: List<Text>,
  legs: List<LegReply>,
  passed_over: List<Text>,
}

fn show(caller: SignedIn<Text>, request: Request, loan: Str, id: Str) -> Report {
  database.read(request, state => report(state, access.viewer_for(state, caller, loan), id))
}

fn report(state: State, viewer: Viewer, damage: Str) -> Report {
  claim succeeds == state.damages.has((viewer.loan(), damage))
  claim if succeeds { result.finding.value == finding(state, viewer, damage) }
  claim if succeeds {
    stored_flaw(state, viewer, damage)?.size_mm == result.size_mm
  }

  claim if succeeds {
    overlaps.are_others(state, viewer, damage, result.overlapping)
  }

  claim if succeeds {
    stored_flaw(state, viewer, damage) is some(marked) and every id: Text {
      result.withdrawn_pictures.has(id) == is_withdrawn_from(state, viewer, marked, id)
    }
  }

  flaw = damages.flaw_of(state, viewer, damage)
  Report {
    finding: format.Flat(finding(state, viewer, damage)),
    size_mm: flaw.size_mm,
    overlapping: overlaps.others(state, viewer, damage),
    withdrawn_pictures: withdrawals.from_spot(state, viewer, flaw),
  }
}

fn finding(state: State, viewer: Viewer, damage: Str) -> FindingReply {
  claim succeeds == state.damages.has((viewer.loan(), damage))
  claim if succeeds { result.is_right(state, viewer, damage) }

  // A contradiction is always shown, in place of any question, period or custodian.
  claim if succeeds {
    (result is :contradictory(_)) == any id: Text { is_in_conflict(state, viewer, damage, id) }
  }

  claim if succeeds and result is :needs_verdict(found) {
    not is_withdrawn(state, viewer, found.picture.id)
  }

  // A harm to rule out: by withdrawing a picture, its uploader hides damage that someone else saw
  // in it, and so moves the blame to a later period.
  claim if succeeds {
    every id: Text {
      if seen_by_another_at(state, viewer, damage, id) is some(seen) {
        result is not :unconfirmed
          and if result is :bracketed(found) { found.first_damaged.picture.taken_at <= seen }
      }
    }
  }

  gathered = evidence.gather(state, viewer, damage)
  assessed = search.assess(gathered.exhibits, gathered.flaw)
  proof evidence.same_finding(state, viewer, damage, gathered, assessed)

  match assessed {
    :unconfirmed => :unconfirmed
    :contradictory => :contradictory(Contradiction { conflicting: gathered.conflicting() })
    :ask(next) => :needs_verdict(Question {
      picture: gathered.pictures[next].picture,
      look_at: gathered.exhibits[next].view.part(gathered.flaw),
    })
    :never_cleared(damaged, uncleared, unclear) => :never_cleared(NeverCleared {
      first_damaged: gathered.pictures[damaged],
      uncleared,
      passed_over: gathered.ids_at(unclear),
    })
    :rests_on_withdrawn(ends) =>
      :rests_on_withdrawn(WithdrawnEnds { pictures: gathered.pictures_at(ends) })
    :bracketed(clean, damaged, unclear) => {
      (cleared_by, passed_over) = (gathered.pictures_at(clean), gathered.ids_at(unclear))
      :bracketed(bracket(state, viewer, cleared_by, gathered.pictures[damaged], passed_over))
    }
  }
}

fn bracket(
  state: State,
  viewer: Viewer,
  cleared_by: [Judged],
  first_damaged: Judged,
  passed_over: [Text],
) -> Bracket {
  require cleared_by.size > 0
  claim result.cleared_by == cleared_by and result.last_undamaged == cleared_by[0]
  claim result.first_damaged == first_damaged and result.passed_over == passed_over
  claim result.names_custodians(state, viewer)

  last_undamaged = cleared_by[0]
  (start, end) = (last_undamaged.picture.taken_at, first_damaged.picture.taken_at)
  legs = custody.legs_between(state, viewer, start, end)
  custodians = Set.of(legs.flat_map(leg => leg.custodians)).keys()
  Bracket { last_undamaged, first_damaged, cleared_by, custodians, legs, passed_over }
}

// ## What a finding says about the stored rows

// When this picture was taken, if it shows any of the spot and someone who didn't upload it says
// that it's damaged. Whether it's withdrawn doesn't come into it.
spec fn seen_by_another_at(state: State, viewer: Viewer, damage: Str, id: Str) -> Moment? {
  flaw = try stored_flaw(state, viewer, damage)
  picture = try stored_picture(state, viewer, id)
  uploader = (try state.pictures.row((viewer.loan(), id))).stamp.registrar_id
  is_seen = any given: Standing {
    counts(state, viewer, damage, id, given)
      and given.verdict is :damaged
      and given.recorded.registrar_id != uploader
  }

  if picture.view.may_show(flaw) and is_seen { picture.taken_at } else { none }
}

spec fn FindingReply.is_right(self, state: State, viewer: Viewer, damage: Str) -> Bool {
  match self {
    :unconfirmed => every id: Text { seen_at(state, viewer, damage, id) is none }
    :contradictory(found) => found.is_right(state, viewer, damage)
    :needs_verdict(found) => found.is_right(state, viewer, damage)
    :never_cleared(found) => found.is_right(state, viewer, damage)
    :rests_on_withdrawn(found) => found.is_right(state, viewer, damage)
    :bracketed(found) => found.is_right(state, viewer, damage)
  }
}

// It shows just the pictures that are in conflict, each with all of its verdicts.
spec fn Contradiction.is_right(self, state: State, viewer: Viewer, damage: Str) -> Bool {
  (every each in @conflicting { each.is_on_record(state, viewer, damage) }) and every id: Text {
    is_in_conflict(state, viewer, damage, id) == any each in @conflicting { each.picture.id == id }
  }
}

// The picture is worth asking about, and is the most informative of all that are in the search.
// `look_at` is its part.
spec fn Question.is_right(self, state: State, viewer: Viewer, damage: Str) -> Bool {
  is_worth_asking(state, viewer, damage, @picture.id)
    and (any id: Text { seen_at(state, viewer, damage, id) is not none })
    and any whole: Evidence {
      whole.is_on_record(state, viewer, damage) and any at, each in whole.pictures {
        each.picture == @picture
          and whole.exhibits[at].view.has_part(whole.flaw, @look_at)
          and search.is_most_informative(whole.exhibits, whole.flaw, whole.exhibits[at])
      }
    }
}

// Nothing is left to ask. It shows the first damaged picture, the smallest area that holds every
// point that's never cleared, and just the pictures that were passed over.
spec fn NeverCleared.is_right(self, state: State, viewer: Viewer, damage: Str) -> Bool {
  has_no_question(state, viewer, damage)
    and @first_damaged.is_on_record(state, viewer, damage)
    and is_first_damaged(state, viewer, damage, @first_damaged.picture.id)
    and just_holds_gaps(state, viewer, damage, @uncleared)
    and are_passed_over(state, viewer, damage, @passed_over)
}

// Nothing is left to ask, and the whole spot is cleared at some time. It shows just the withdrawn
// pictures that would set the bracket's ends, each with all of its verdicts.
spec fn WithdrawnEnds.is_right(self, state: State, viewer: Viewer, damage: Str) -> Bool {
  has_no_question(state, viewer, damage)
    and @pictures.size > 0
    and (any time: Moment { is_all_cleared(state, viewer, damage, time) })
    and (every each in @pictures { each.is_on_record(state, viewer, damage) })
    and every id: Text {
      is_withdrawn_end(state, viewer, damage, id) == any each in @pictures { each.picture.id == id }
    }
}

// Nothing is left to ask, and no withdrawn picture sets either end. It runs until the first damaged
// picture, and lists just the pictures that were passed over.
spec fn Bracket.is_right(self, state: State, viewer: Viewer, damage: Str) -> Bool {
  has_no_question(state, viewer, damage)
    and (every id: Text { not is_withdrawn_end(state, viewer, damage, id) })
    and @clears_every_point(state, viewer, damage)
    and @first_damaged.is_on_record(state, viewer, damage)
    and is_first_damaged(state, viewer, damage, @first_damaged.picture.id)
    and @names_custodians(state, viewer)
    and are_passed_over(state, viewer, damage, @passed_over)
}

// `cleared_by` has just the pictures that are the last to clear some point. The bracket starts with
// one of the earliest of them, and the whole spot is cleared until then.
spec fn Bracket.clears_every_point(self, state: State, viewer: Viewer, damage: Str) -> Bool {
  start = @last_undamaged.picture.taken_at
  @cleared_by.has(@last_undamaged)
    and is_all_cleared(state, viewer, damage, start)
    and (every each in @cleared_by {
      each.is_on_record(state, viewer, damage) and start <= each.picture.taken_at
    })
    and every id: Text {
      is_last_undamaged(state, viewer, damage, id)
        == any each in @cleared_by { each.picture.id == id }
    }
}

// Everyone who had custody between the two pictures is named, and nobody else is, both overall and
// leg by leg. A period is never blamed on nobody.
spec fn Bracket.names_custodians(self, state: State, viewer: Viewer) -> Bool {
  (start, end) = (@last_undamaged.picture.taken_at, @first_damaged.picture.taken_at)
  are_legs_between(state, viewer, @legs, start, end) and @custodians.size > 0 and every name: Text {
    @custodians.has(name) == any time: Moment {
      start <= time < end and had_custody(state, viewer, name, time)
    }
  }
}
