// Turns RTP's wrapping numbers and timestamps into a plain buffer's sequence numbers and times.

// Timestamp units in a second.
pub type ClockRate = Int where 1000 <= it <= 1_000_000

// A marker marks a pause after the number before its own, so there has to be one. A type says so,
// because a user's release may fail to prove generic code from claims.
type Sequence = Int where it > Int.min_value()

// What a packet says of where it belongs, and when it came.
pub data Header { source: u32, number: u16, timestamp: u32, arrived: Duration }

// Where a packet falls in a stream.
pub data Place {
  header: Header,
  sequence: Sequence,

  // The timestamp units since the stream's first packet. Each creation time is worked out from
  // these, and not from the last one, so that rounding can't build up.
  elapsed: Int,
  created: Duration,
}

pub fn Place.first(header: Header) -> Place {
  Place { header, sequence: header.number, elapsed: 0, created: 0s }
}

// The nearest place to this one that has the header's number and timestamp, or none if its creation
// time is beyond what a Duration can hold.
pub fn Place.unwrap(self, header: Header, rate: ClockRate) -> Place? {
  claim if result is some(place) {
    place.header == header
      and is_nearest(place.sequence - @sequence, Int(header.number) - @header.number, 65_536)
      and is_nearest(
        place.elapsed - @elapsed,
        Int(header.timestamp) - @header.timestamp,
        4_294_967_296,
      )
  }

  // The creation time is rounded down, and so is never as much as a microsecond out.
  claim if result is some(place) {
    place.created.micros() * rate <= place.elapsed * 1_000_000 < (place.created.micros() + 1) * rate
  }

  // There's a place for every header, in a stream's first 30,000 years.
  claim if -946_080_000_000 * rate <= @elapsed <= 946_080_000_000 * rate { result is not none }

  sequence = stepped(@sequence, shortest_step(@header.number, header.number, 1 << 16))
    else panic("no stream has enough packets to run out of sequence numbers")
  elapsed = try @elapsed.checked_add(shortest_step(@header.timestamp, header.timestamp, 1 << 32))
  created = try Duration.checked_from_micros(try elapsed.mul_div(1_000_000, rate, :floor))
  Place { header, sequence, elapsed, created }
}

fn stepped(from: Sequence, step: Int) -> Sequence? { Sequence.of(try from.checked_add(step)) }

// The shortest way between two readings of a counter that wraps, which is forward on a tie.
fn shortest_step(from: u32, to: u32, cycle: Size) -> Int {
  require cycle > 0

  forward = (Int(to) - from).floor_mod(cycle)
  if forward <= cycle / 2 { forward } else { forward - cycle }
}

// This step changes a wrapping counter by as much, and none that does is shorter, or as short and
// forward.
spec fn is_nearest(step: Int, change: Int, cycle: Int) -> Bool {
  cycle > 0 and (step - change) % cycle == 0 and -cycle < 2 * step <= cycle
}
