// Which of the verdicts on record count: each registrar's latest on each picture.
import json { Json }
import ./access { Viewer }
import ./search { Opinion }
import ./state { Entry, Stamp, State, Verdict }

// A verdict that its registrar hasn't changed since.
pub data Standing is Json { verdict: Opinion, recorded: Stamp }

// The stored verdict with this number, if it's about this picture.
pub spec fn stored(
  state: State,
  viewer: Viewer,
  damage: Str,
  picture: Str,
  number: Int,
) -> Standing? {
  entry = try state.verdicts.row((viewer.loan(), damage, number))
  verdict = try viewer.sees(entry.body)
  if verdict.picture == picture {
    Standing { verdict: verdict.opinion, recorded: entry.stamp }
  } else {
    none
  }
}

// A verdict counts until its own registrar gives a later one on the same picture and damage.
pub spec fn counts(
  state: State,
  viewer: Viewer,
  damage: Str,
  picture: Str,
  verdict: Standing,
) -> Bool {
  any number: Int {
    stored(state, viewer, damage, picture, number) == verdict and every later: Int {
      if later > number and stored(state, viewer, damage, picture, later) is some(other) {
        other.recorded.registrar_id != verdict.recorded.registrar_id
      }
    }
  }
}

// Returns the verdicts that count, by their picture's id.
pub fn by_picture(state: State, viewer: Viewer, damage: Str) -> Map<Text, List<Standing>> {
  claim every picture: Text {
    every verdict: Standing {
      is_listed(result, picture, verdict) == counts(state, viewer, damage, picture, verdict)
    }
  }

  grouped(latest_of(all_given(state, viewer, damage)))
}

data Given { number: Int, picture: Text, verdict: Standing }

// Returns all of the verdicts about this damage, in the order that they were given.
fn all_given(state: State, viewer: Viewer, damage: Str) -> List<Given> {
  claim every each in result {
    stored(state, viewer, damage, each.picture, each.number) == each.verdict
  }

  claim every picture: Text {
    every number: Int {
      if stored(state, viewer, damage, picture, number) is some(verdict) {
        result.has(Given { number, picture, verdict })
      }
    }
  }

  claim result.strictly_sorted((a, b) => a.number < b.number)

  // A proof knows the order of a walk's keys, and a list of them doesn't hold every note at once.
  keys = state.verdicts.all().under((viewer.loan(), damage)).keys()
  prove every key in keys { key.0 == viewer.loan() and key.1 == damage }

  // The store's order of keys is the order of the numbers.
  prove keys.strictly_sorted((a, b) => a.2 < b.2)

  keys.map(((_, _, number)) => read_given(state, viewer, damage, number))
}

fn read_given(state: State, viewer: Viewer, damage: Str, number: Int) -> Given {
  claim result.number == number
  claim every picture: Text {
    stored(state, viewer, damage, picture, number)
      == if picture == result.picture { some(result.verdict) } else { none }
  }

  Entry { stamp, body } =
    state.verdicts.get((viewer.loan(), damage, number)) else panic("a listed key has a row")
  Verdict { picture, opinion, .. } = viewer.read(body)
  Given { number, picture, verdict: Standing { verdict: opinion, recorded: stamp } }
}

spec fn Given.key(self) -> (Text, Text) { (@picture, @verdict.recorded.registrar_id) }

// Returns the last verdict for each picture and registrar.
fn latest_of(given: [Given]) -> Map<(Text, Text), Standing> {
  claim every each in given { result.has(each.key()) }
  claim every key, verdict in result {
    any at in 0..given.size {
      given[at].key() == key
        and given[at].verdict == verdict
        and every later in at + 1..given.size { given[later].key() != key }
    }
  }

  var latest = Map<(Text, Text), Standing>()
  for each in given {
    latest[(each.picture, each.verdict.recorded.registrar_id)] = each.verdict
  }

  latest
}

pub spec fn is_listed(lists: Map<Text, List<Standing>>, picture: Str, verdict: Standing) -> Bool {
  lists.get(picture) is some(list) and list.has(verdict)
}

fn grouped(latest: Map<(Text, Text), Standing>) -> Map<Text, List<Standing>> {
  claim every key, verdict in latest { is_listed(result, key.0, verdict) }
  claim every picture, list in result {
    every verdict in list {
      any key, other in latest { key.0 == picture and other == verdict }
    }
  }

  var lists = Map<Text, List<Standing>>()
  for (picture, _), verdict in latest { lists.get_or_insert(picture, []).push(verdict) }
  lists
}
