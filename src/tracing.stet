// Follows files to the bundles that have them, so that the queue needn't score each bundle in turn.
import ./bundle { Bundle, Digest }
import ./quarantine { file_weight }
import ./state { State }
import ./weights { hold_threshold }

spec fn has_file(state: State, id: Str, digest: Digest) -> Bool {
  state.catalog.bundles.row(id) is some(row) and row.has(digest)
}

// The part of a bundle's score that comes from these files.
spec fn score_from(state: State, id: Str, files: [Digest]) -> Int {
  files.sum(digest => if has_file(state, id, digest) {
    file_weight(state.decisions, digest)
  } else {
    0
  })
}

fn add_weight(edit scores: Map<Text, Size>, state: State, digest: Digest) {
  claim every id: Text {
    (scores.get(id) else 0)
      == ((old scores).get(id) else 0)
        + if has_file(state, id, digest) { file_weight(state.decisions, digest) } else { 0 }
  }

  weight = quarantine.weigh(state.decisions, digest)
  if weight == 0 { return }
  for row in state.catalog.bundles.all_with_key(it => it.file, digest) {
    invariant every id: Text {
      is_done = has_file(state, id, digest) and not _rest.rows_left().has(id)
      (scores.get(id) else 0) == ((old scores).get(id) else 0) + if is_done { weight } else { 0 }
    }

    scores.get_or_insert(row.key(), 0) += weight
  }
}

// Scores every bundle at once, and leaves out those that score 0. It starts from the condemned
// files, so unrelated bundles cost nothing.
pub fn all_scores(state: State) -> Map<Text, Size> {
  claim every id: Text {
    if state.catalog.bundles.row(id) is some(row)
        and quarantine.score(state.decisions, row) returns score {
      (result.get(id) else 0) == score
    }
  }

  claim every id: Text {
    if state.catalog.bundles.row(id) is none { (result.get(id) else 0) == 0 }
  }

  condemned = state.decisions.condemned_files()
  var scores = Map<Text, Size>()
  for at, digest in condemned {
    invariant every id: Text {
      (scores.get(id) else 0) == score_from(state, id, condemned[..at])
    }

    add_weight(edit scores, state, digest)
  }

  prove every id: Text {
    if state.catalog.bundles.row(id) is some(row)
        and quarantine.score(state.decisions, row) returns score {
      score == score_from(state, id, condemned)
    }
  } by {
    if state.catalog.bundles.row(id) is some(row) { scores_agree(state, id, row, condemned) }
  }

  scores
}

pub fn held_ids(state: State) -> Set<Text> {
  claim every id in result { state.catalog.bundles.row(id) is not none }
  claim every id: Text {
    if state.catalog.bundles.row(id) is some(row)
        and quarantine.status(state.decisions, id, row) returns status {
      result.has(id) == (status is :held)
    }
  }

  var scores = all_scores(state)
  scores.retain((id, score) => score >= hold_threshold and not state.decisions.verdicts.has(id))
  Set.of(scores.keys())
}

// Returns the ids of the bundles that share a file of any weight with this one.
pub fn related_ids(state: State, source: Bundle) -> Set<Text> {
  claim every id: Text {
    result.has(id) == any entry in source.entries {
      has_file(state, id, entry.digest) and file_weight(state.decisions, entry.digest) > 0
    }
  }

  digests = source.digests()
  var related = Set<Text>()
  for at, digest in digests {
    invariant every id: Text {
      related.has(id) == any done in digests[..at] {
        has_file(state, id, done) and file_weight(state.decisions, done) > 0
      }
    }

    if quarantine.weigh(state.decisions, digest) == 0 { continue }
    related.extend(state.catalog.bundles.all_with_key(it => it.file, digest).keys())
  }

  related
}

// The files that two lists share add up the same, whichever list is walked.
proof fn sum_of_shared(a: [Digest], b: [Digest], f: fn(Digest) -> Int) {
  require a.all_distinct(digest => digest), b.all_distinct(digest => digest)
  claim a.sum(digest => if b.has(digest) { f(digest) } else { 0 })
    == b.sum(digest => if a.has(digest) { f(digest) } else { 0 })

  if a.last() is some(last) { sum_of_shared(a[..a.size - 1], b, f) }
}

// Only condemned files have any weight, so starting from them misses nothing.
proof fn scores_agree(state: State, id: Text, row: Bundle, condemned: [Digest]) {
  require state.catalog.bundles.row(id) == row, condemned.all_distinct(digest => digest)
  require every digest: Digest { condemned.has(digest) == state.decisions.condemns(digest) }
  claim if quarantine.score(state.decisions, row) returns score {
    score == score_from(state, id, condemned)
  }

  if row.digests() returns digests {
    sum_of_shared(condemned, digests, digest => file_weight(state.decisions, digest))
  }
}
