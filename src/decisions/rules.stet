// What the store checks of every change to the decisions.
part of decisions

// Each verdict is on a stored bundle, lists exactly its files and names no other advertiser.
pub spec fn Decisions.agree_with(self, uploads: Catalog) -> Bool {
  every id: Text {
    if @verdicts.row(id) is some(verdict) {
      uploads.bundles.row(id) is some(judged)
        and verdict.lists_files_of(judged)
        and (verdict.advertiser is none or verdict.advertiser == judged.advertiser)
    }
  }
}

// Which of the rules on decisions a change keeps. `State.rules` names and enforces each one.
pub data RulesKept { by_reviewer: Bool, by_another: Bool, matches_bundle: Bool }

pub inline fn Decisions.rules_kept(self, before: Decisions, uploads: Catalog, tx: Tx) -> RulesKept {
  // A new table won't compile until it's listed here. `is_tallied` covers the tallies.
  Decisions { verdicts, trusted, condemned: _, cleared: _ } = self

  is_reviewer = tx.role >= roles.reviewer
  by_reviewer = verdicts.all_changes(
    before.verdicts,
    (_, earlier, saved) => is_reviewer or only_names_advertiser(earlier, saved),
  ) and trusted.all_changes(before.trusted, (_, _, _) => is_reviewer)

  by_another = verdicts.all_changes(before.verdicts, (id, earlier, saved) => {
    uploads.bundles.get(id)?.advertiser != tx.user_id or only_names_advertiser(earlier, saved)
  })

  matches_bundle = verdicts.all_changes(before.verdicts, (id, _, saved) => {
    verdict = saved else return true
    uploads.bundles.get(id) is some(judged)
      and verdict.files.map(file => file.digest) == judged.digests()
      and verdict.advertiser == judged.advertiser
  })

  RulesKept { by_reviewer, by_another, matches_bundle }
}
