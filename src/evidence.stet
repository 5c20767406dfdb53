// What reviewers are shown about a bundle and its files.
import format { Flat }
import json { Json }
import ./bundle { Bundle, Digest, Entry }
import ./catalog { Catalog }
import ./decisions { Decisions }
import ./quarantine { Status, file_weight }
import ./verdict { Signoff }
import ./weights { Weight }

const max_sources_shown = 10

pub data FileReport is Json {
  digest: Digest,
  weight: Weight,
  trusted: Signoff?,
  advertisers_when_condemned: Int?,
  cleared_advertisers: Int,
  cleared_bundles: Int,
  condemned_advertisers: Int,
  condemned_bundles: Int,
  blamed_bundles: Int,  // Those of them that blame the file.
  sources: List<Text>,
}

// Some of the condemned bundles' ids. Those that blame the file come first, and each kind starts
// with the lowest saved count's.
fn sources_of(decided: Decisions, digest: Digest) -> List<Text> {
  blaming = decided.verdicts.all_by(it => it.blamed_by_rarity).under(digest)
  condemning = decided.verdicts.all_by(it => it.condemned_by_rarity).under(digest)
  var sources = blaming.limit(max_sources_shown).keys()
  for id in condemning.limit(max_sources_shown).keys() { sources.push_unique(id) }
  sources.truncate(max_sources_shown)
  sources
}

pub fn on_file(decided: Decisions, digest: Digest) -> FileReport {
  claim result.digest == digest and result.weight == file_weight(decided, digest)

  facts = decided.facts_about(digest)
  FileReport {
    digest,
    weight: weights.weight(facts),
    trusted: decided.trusted.get(digest),
    advertisers_when_condemned: facts.advertisers_when_condemned,
    cleared_advertisers: facts.cleared_advertisers,
    cleared_bundles: decided.cleared_bundles(digest),
    condemned_advertisers: facts.condemned_advertisers,
    condemned_bundles: decided.verdicts.count_by(it => it.condemned, digest),
    blamed_bundles: decided.verdicts.count_by(it => it.blamed, digest),
    sources: sources_of(decided, digest),
  }
}

pub data Summary is Json {
  id: Text,
  advertiser: Text,
  name: Text,
  uploaded_at: Moment,
  status: Status,
  score: Int,
}

pub data Summaries is Json { bundles: List<Summary>, next: Text? }

pub fn summary(decided: Decisions, id: Str, row: Bundle) -> Summary {
  claim result.id == id and result.status == quarantine.status(decided, id, row)
  claim result.score == quarantine.score(decided, row)

  Summary {
    id,
    advertiser: row.advertiser,
    name: row.name,
    uploaded_at: row.uploaded_at,
    status: quarantine.status(decided, id, row),
    score: quarantine.score(decided, row),
  }
}

// One of a bundle's files, and how many different advertisers have it now.
pub data ListedFile is Json { entry: Flat<Entry>, advertisers: Int }

pub data BundleReport is Json {
  summary: Flat<Summary>,
  verdict: Signoff?,
  blame: List<Digest>?,
  files: List<ListedFile>,
  evidence: List<FileReport>,  // The files that add to the score, heaviest first.
}

pub fn on_bundle(uploads: Catalog, decided: Decisions, id: Str, row: Bundle) -> BundleReport {
  // The evidence is all of the score, and has only files that count against this bundle.
  claim result.evidence.sum(file => file.weight) == quarantine.score(decided, row)
  claim every file in result.evidence {
    row.has(file.digest) and 0 < file.weight and file.weight == file_weight(decided, file.digest)
  }

  reports = row.digests().map(digest => on_file(decided, digest))
  prove reports.sum(file => file.weight)
    == row.digests().sum(digest => file_weight(decided, digest))
  verdict = decided.verdicts.get(id)
  BundleReport {
    summary: Flat(summary(decided, id, row)),
    verdict: verdict?.signoff,
    blame: if verdict is some(given) and not given.blame.is_empty() { given.blame } else { none },
    files: row.entries.map(entry => ListedFile {
      entry: Flat(entry),
      advertisers: uploads.advertisers_with(entry.digest),
    }),
    evidence: reports.filter(file => file.weight > 0).sorted_by(file => -file.weight),
  }
}
