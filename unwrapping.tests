fn header(number: u16, timestamp: u32) -> Header {
  Header { source: 1, number, timestamp, arrived: 0s }
}

fn sequence_after(first: u16, number: u16) -> Int? {
  Place.first(header(first, 0)).unwrap(header(number, 0), 8000)?.sequence
}

test sequence_after {
  65_535, 0    => 65_536
  0, 65_535    => -1
  7, 7         => 7
  0, 32_768    => 32_768
  0, 32_769    => -32_767
  40_000, 7232 => 72_768
}

fn created_after(first: u32, timestamp: u32, rate: ClockRate) -> Duration? {
  Place.first(header(0, first)).unwrap(header(0, timestamp), rate)?.created
}

test created_after {
  4_294_967_216, 80, 8000     => 20ms
  80, 4_294_967_216, 8000     => -20ms
  5, 6, 44_100                => 22us
  6, 5, 44_100                => -23us
  0, 2_147_483_648, 1_000_000 => 2_147_483_648us
  0, 2_147_483_649, 1_000_000 => -2_147_483_647us
}

test "no error builds up, however often the timestamps wrap" {
  var place = Place.first(header(0, 0))
  for step in 1..=44_100 {
    place = place.unwrap(header(u16(step), u32.wrap(step * 2_000_000_001)), 44_100)
      else panic("63 years fit in a Duration")
  }

  expect place.created == 2_000_000_001s
}

test "a creation time beyond the longest Duration has no place" {
  last = Place { header: header(0, 0), sequence: 0, elapsed: 1 << 60, created: (1 << 60) * 1us }
  expect last.unwrap(header(1, 0), 1_000_000) is not none
  expect last.unwrap(header(1, 1), 1_000_000) is none
}
