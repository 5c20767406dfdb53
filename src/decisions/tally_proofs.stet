// Says what the tallies of advertisers have to count. None of this runs.
part of decisions

spec fn counts_for(verdict: Verdict?, ruling: Ruling, digest: Digest, name: Text) -> Bool {
  verdict is some(given)
    and given.ruling == ruling
    and given.covers(digest)
    and given.advertiser == name
}

spec fn Decisions.tally_of(self, ruling: Ruling) -> Tally {
  if ruling is :condemned { @condemned } else { @cleared }
}

// The verdicts that a tally should count for this file and advertiser.
spec fn counted(
  verdicts: Verdicts,
  ruling: Ruling,
  digest: Digest,
  name: Text,
) -> SpecMap<Text, Verdict> {
  opaque

  claim every id: Text {
    result.has(id) == counts_for(verdicts.row(id), ruling, digest, name)
  }

  verdicts.contents().filter((_, verdict) => counts_for(verdict, ruling, digest, name))
}

// The tallies count exactly the standing verdicts that name an advertiser.
pub spec fn Decisions.is_tallied(self) -> Bool {
  every ruling: Ruling, digest: Digest, name: Text {
    @tally_of(ruling).bundles_with(digest, name) == counted(@verdicts, ruling, digest, name).size()
  }
}

spec fn repeats_no_file(verdict: Verdict?) -> Bool {
  if verdict is some(given) { given.files.all_distinct(file => file.digest) } else { true }
}

proof fn same_size(a: SpecMap<Text, Verdict>, b: SpecMap<Text, Verdict>) {
  require every id: Text { a.has(id) == b.has(id) }
  claim a.size() == b.size()
}

// An advertiser counts once if any of their bundles with the file has that ruling now, without
// blame or blaming that file, and otherwise not at all. `State.rules` proves that every change
// keeps what this requires.
pub proof fn each_judged_advertiser_counts_once(
  uploads: Catalog,
  decided: Decisions,
  ruling: Ruling,
  digest: Digest,
  name: Text,
) {
  require decided.agree_with(uploads), decided.is_tallied(), decided.is_upgraded()
  claim if decided.tally_of(ruling).names_with(digest) returns names {
    names.all_distinct(each => each)
      and names.has(name) == any id: Text {
        decided.verdicts.row(id) is some(verdict)
          and verdict.ruling == ruling
          and (verdict.blame.is_empty() or verdict.blame.has(digest))
          and uploads.bundles.row(id) is some(row)
          and row.advertiser == name
          and row.has(digest)
      }
  }

  rows = counted(decided.verdicts, ruling, digest, name)
  prove if rows.size() > 0 { rows.has(rows.keys()[0]) }
}
