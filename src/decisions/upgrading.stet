// What src/upgrade.stet needs to bring old verdicts into the tallies.
part of decisions

// True once src/upgrade.stet has run.
pub spec fn Decisions.is_upgraded(self) -> Bool {
  every id: Text {
    if @verdicts.row(id) is some(verdict) { verdict.advertiser is not none }
  }
}

pub fn Decisions.untallied_ids(self) -> List<Text> {
  var ids = List<Text>()
  for row in @verdicts.all() {
    if row.read(verdict => verdict.advertiser is none) { ids.push(row.key()) }
  }

  ids
}

pub fn Decisions.tally_old_verdict(edit self, uploads: Catalog, id: Str) {
  if @verdicts.get(id) is some(verdict) and verdict.advertiser is none {
    @set_verdict(id, Verdict { ..verdict, advertiser: uploads.stored_bundle(id).advertiser })
  }
}

// Naming an old verdict's advertiser is the one edit that decides nothing.
fn only_names_advertiser(earlier: Verdict?, saved: Verdict?) -> Bool {
  saved is some(verdict) and earlier == Verdict { ..verdict, advertiser: none }
}
