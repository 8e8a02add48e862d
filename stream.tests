import ./playout { Settings }

const first = Packet { source: 1, number: 65_500, timestamp: 0, value: 0, arrived: 60s }

fn Stream.add(edit self, take packet: Packet<T>) {
  place = @place_of(packet.header()) else panic("the packet should fit")
  _ = @receive(packet, place)
}

fn begun() -> Stream<Int> {
  var stream = Stream<Int>.new(Settings {}, 8000)
  stream.add(first)
  stream
}

// Whether a packet fits, if its number, timestamp and arrival are this far from the first one's.
fn fits(numbers: Int, units: Int, later: Duration) -> Bool {
  header = Header {
    source: 1,
    number: u16.wrap(numbers + first.number),
    timestamp: u32.wrap(units),
    arrived: first.arrived + later,
  }

  begun().place_of(header) is not none
}

test fits {
  1, 160, 20ms       => true
  1, -160, 20ms      => true
  100, 0, 0s         => true
  101, 0, 0s         => false
  0, 0, 0s           => true
  0, 1, 0s           => false
  -1, 1, 0s          => false
  -32_767, 0, 0s     => true
  -32_768, 0, 0s     => false
  1, 0, 10_500_000us => true
  1, 0, 10_500_001us => false
  1, 84_000, 0s      => true
  1, 84_001, 0s      => false
  -1, -84_000, 0s    => true
  -1, -84_001, 0s    => false
  1, 28_800_000, 1h  => true
}

test "another source doesn't fit" {
  expect begun().place_of(Header { ..first.header(), source: 2 }) is none
}

test "only a higher number takes the highest packet's place" {
  var stream = begun()
  stream.add(Packet { ..first, number: each(65_499, 65_500), arrived: 70s })
  expect stream.highest?.header == first.header()
  stream.add(Packet { ..first, number: 0, arrived: 70s })
  expect stream.highest?.sequence == 65_536
}

test "a flag marks a pause after its packet, and so does the next one's marker" {
  is_flagged = each(false, true)
  has_marker = each(false, true)
  var stream = Stream<Int>.new(Settings {}, 8000)
  stream.add(Packet { ..first, is_last_before_pause: is_flagged })
  expect stream.tick(60_060ms) is :play(_)

  // A pause this short doesn't show in the timestamps.
  stream.add(Packet {
    ..first,
    number: 65_501,
    timestamp: 240,
    marker: has_marker,
    arrived: 60_070ms,
  })

  expect (stream.tick(60_070ms) is :cover(:pause)) == (is_flagged or has_marker)
}
