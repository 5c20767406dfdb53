fn suspect(advertisers: AdvertiserCount, cleared_advertisers: Size = 0) -> FileFacts {
  FileFacts {
    is_trusted: false,
    is_blamed: false,
    cleared_advertisers,
    condemned_advertisers: 1,
    advertisers_when_condemned: advertisers,
  }
}

test "rare files weigh more" {
  for (advertisers, expected) in [
    (1, 100),
    (2, 90),
    (11, 50),
    (12, 47),
    (91, 10),
    (991, 1),
    (992, 0),
  ] {
    expect weight(suspect(advertisers)) == expected
  }
}

test "condemned advertisers count as one between them" {
  for (condemned_advertisers, expected) in [(1, 47), (2, 50), (11, 90), (12, 100), (30, 100)] {
    expect weight(FileFacts { ..suspect(12), condemned_advertisers }) == expected
  }
}

test "files that are common among cleared ads are discounted" {
  for (cleared, expected) in [(0, 100), (1, 66), (2, 50), (3, 40), (18, 10), (199, 0)] {
    expect weight(suspect(1, cleared)) == expected
  }
}

test "a blamed file weighs 100 however common it is, unless it's trusted" {
  blamed = FileFacts { ..suspect(each(1, 32, 5_000), each(0, 3, 500)), is_blamed: true }
  expect weight(blamed) == 100
  expect weight(FileFacts { ..blamed, is_trusted: true }) == 0
}

expect weight(suspect(11, cleared_advertisers: 2)) == 25
expect weight(FileFacts { ..suspect(1), is_trusted: true }) == 0
expect weight(FileFacts { ..suspect(1), advertisers_when_condemned: none }) == 0
