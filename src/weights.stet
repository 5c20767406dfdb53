// How much one file counts against the bundles that contain it.

// A bundle whose files weigh this much in all is held.
pub const hold_threshold = 50

pub type Weight = Int where 0 <= it <= 100
pub type AdvertiserCount = Size where it >= 1

// All that a file's weight depends on. Held bundles have no place here.
pub data FileFacts {
  is_trusted: Bool,
  is_blamed: Bool,
  cleared_advertisers: Size,
  condemned_advertisers: Size,
  // How many advertisers had the file when a bundle was condemned with it. It's none if no
  // condemnation covers the file.
  advertisers_when_condemned: AdvertiserCount?,
}

pub fn weight(facts: FileFacts) -> Weight {
  claim if facts.is_trusted or facts.advertisers_when_condemned is none { result == 0 }

  // The formula in README.md.
  claim if not facts.is_trusted and facts.advertisers_when_condemned is some(count) {
    full = 1000 / (9 + max(1, count - facts.condemned_advertisers + 1))
    result == if facts.is_blamed { 100 } else { full * 2 / (2 + facts.cleared_advertisers) }
  }

  // One file that only condemned advertisers had is enough, even after a mistaken clearance.
  claim if not facts.is_trusted
      and facts.advertisers_when_condemned is some(count)
      and count <= facts.condemned_advertisers
      and facts.cleared_advertisers <= 2 {
    result >= 50
  }

  if facts.is_trusted { return 0 }
  had = facts.advertisers_when_condemned else return 0
  if facts.is_blamed { return 100 }

  // The condemned advertisers count as one between them. Some may have come since `had` was saved.
  others = max(had - facts.condemned_advertisers, 0)
  discounted(rarity(others), facts.cleared_advertisers)
}

// Halves at ten other advertisers, and reaches 0 at about a thousand.
fn rarity(other_advertisers: Size) -> Weight { 1000 / (10 + other_advertisers) }

// Halves at two cleared advertisers.
fn discounted(full: Weight, cleared_advertisers: Size) -> Weight {
  full * 2 / (2 + cleared_advertisers)
}

pub proof fn rarer_files_never_weigh_less(
  facts: FileFacts,
  few: AdvertiserCount,
  many: AdvertiserCount,
) {
  require few <= many
  claim weight(FileFacts { ..facts, advertisers_when_condemned: few })
    >= weight(FileFacts { ..facts, advertisers_when_condemned: many })
}

pub proof fn clearances_never_add_weight(facts: FileFacts, few: Size, many: Size) {
  require few <= many
  claim weight(FileFacts { ..facts, cleared_advertisers: few })
    >= weight(FileFacts { ..facts, cleared_advertisers: many })
}

pub proof fn condemnations_never_remove_weight(facts: FileFacts, few: Size, many: Size) {
  require few <= many
  claim weight(FileFacts { ..facts, condemned_advertisers: few })
    <= weight(FileFacts { ..facts, condemned_advertisers: many })
}
