// Makes lists of arrivals for a player.

import playout { Item }

pub data Arrival { sequence: Int, created: Duration, arrived: Duration }

// Its value is its number.
pub fn Arrival.item(self) -> Item<Int> {
  Item { sequence: @sequence, created: @created, value: @sequence }
}

// Items that are made 20 ms apart, and take these times to arrive. One that takes none is lost. The
// trips and the start are in milliseconds.
pub fn spurt(trips: [Int?], first: Int = 0, start: Int = 0) -> List<Arrival> {
  var arrivals = List<Arrival>()
  for at, trip in trips {
    created = 1ms * start + 20ms * at
    if trip is some(ms) {
      arrivals.push(Arrival { sequence: first + at, created, arrived: created + 1ms * ms })
    }
  }

  arrivals
}

// Item n is made at 20n ms, and takes this many more to arrive.
pub fn steady(from: Int, to: Int, trip: Int = 0) -> List<Arrival> {
  spurt(List.filled(to - from + 1, some(trip)), first: from, start: 20 * from)
}
