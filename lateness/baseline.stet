// The fastest recent trip, from which lateness is measured. A trip's time is arrival less creation,
// so it includes the offset between the two clocks, and comparing two trips cancels that.

const longest = Duration.from_seconds(Int.max_value())

// A silence is the time between two arrivals. A sparse stream's trips stay recent for hours, so
// after a silence that's longer than this, they allow for clocks that have drifted by one part in
// this many.
const long_silence = 1s
const drift_parts = 10_000

// It looks back over the current block of items and the one before, and so follows clocks that
// drift apart and routes that get slower.
pub type Baseline {
  pub readonly block_size: Int,
  pub readonly fastest: Duration = longest,
  fastest_in_block: Duration = longest,
  items_in_block: Int = 0,
  pub readonly last_arrival: Duration? = none,
}
  claim @fastest <= @fastest_in_block and 0 <= @items_in_block < @block_size

pub fn Baseline.new(block_size: Int) -> Baseline {
  require block_size >= 1

  Baseline { block_size }
}

// Takes in a trip, and returns its lateness: how much slower it was than the fastest recent trip,
// which it may itself become.
pub fn Baseline.measure(edit self, trip: Duration, arrived: Duration) -> Duration {
  spec before = (old self).as_of(arrived)

  claim @fastest == min(before.fastest, trip) and result == trip - @fastest
  claim @follows(before, trip, false)

  @allow_for_drift(arrived)
  @fastest = min(@fastest, trip)
  @fastest_in_block = min(@fastest_in_block, trip)
  trip - @fastest
}

// Makes the recent trips slower, if this arrival ends a long silence.
fn Baseline.allow_for_drift(edit self, arrived: Duration) {
  claim self == (old self).as_of(arrived)

  silence = arrived - (@last_arrival else arrived)
  @last_arrival = arrived
  if silence > long_silence {
    drift = silence / drift_parts
    @fastest += drift
    @fastest_in_block += drift
  }
}

// Counts the item that was just measured, and returns how far the baseline rose, if that ended a
// block.
pub fn Baseline.advance(edit self) -> Duration {
  claim result >= 0s and result == @fastest - old @fastest
  claim @has_advanced(old self)

  @items_in_block += 1
  if @items_in_block < @block_size { return 0s }
  rise = @fastest_in_block - @fastest
  self = Baseline {
    ..self,
    fastest: @fastest_in_block,
    fastest_in_block: longest,
    items_in_block: 0,
  }

  rise
}

// A trip, as it counts after this long with no arrival.
spec fn slowed(trip: Duration, silence: Duration) -> Duration {
  if silence > 1s { trip + 1us * (silence.micros() / 10_000) } else { trip }
}

// The same trips, as an item that arrives at this time finds them.
pub spec fn Baseline.as_of(self, arrived: Duration) -> Baseline {
  silence = if @last_arrival is some(time) { arrived - time } else { 0s }
  Baseline {
    ..self,
    fastest: slowed(@fastest, silence),
    fastest_in_block: slowed(@fastest_in_block, silence),
    last_arrival: arrived,
  }
}

// It has measured one more trip since `before`, and advanced if that item was counted.
pub spec fn Baseline.follows(self, before: Baseline, trip: Duration, is_counted: Bool) -> Bool {
  in_block = min(before.fastest_in_block, trip)
  items = before.items_in_block + Int(is_counted)
  @block_size == before.block_size
    and @last_arrival == before.last_arrival
    and if items == @block_size {
      @fastest == in_block and @fastest_in_block == longest and @items_in_block == 0
    } else {
      @fastest == min(before.fastest, trip)
        and @fastest_in_block == in_block
        and @items_in_block == items
    }
}

pub spec fn Baseline.has_advanced(self, before: Baseline) -> Bool {
  @follows(before, longest, true)
}

// This trip came `age` items ago, and counts until at least a block has come since.
pub spec fn Baseline.remembers(self, trip: Duration, age: Int) -> Bool {
  @fastest <= trip and (@fastest_in_block <= trip or @items_in_block <= age)
}

// No trip has been faster than this for `age` items, and by two blocks of them none is left.
pub spec fn Baseline.is_forgetting(self, trip: Duration, age: Int) -> Bool {
  @fastest >= trip
    or age <= @items_in_block + if @fastest_in_block >= trip { @block_size } else { 0 }
}
