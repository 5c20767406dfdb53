// Brings data that an earlier release saved up to date, before any request is served.
import server/rules
import ./state { database }

// With 200 files each, that's 2,000 rows.
const verdicts_per_change = 10

// Each verdict shows whether it's done, so a start that's cut short goes on at the next.
pub fn tally_old_verdicts() {
  untallied = database.state().decisions.untallied_ids()
  if untallied.is_empty() { return }
  Log.line("upgrade: tallying {untallied.size} verdicts. If memory fills, raise STET_MEMORY")
  for ids in untallied.chunks(verdicts_per_change) {
    database.change(rules.no_caller(), (state, tx) => {
      tx.allow_when_full()  // The reserve is small, so a store that's full may still refuse this.
      for id in ids { state.decisions.tally_old_verdict(state.catalog, id) }
    })
  }
}
