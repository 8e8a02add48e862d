// The fastest recent trip, from which lateness is measured. A trip's time is arrival less creation,
// so it includes the offset between the two clocks, and comparing two trips cancels that.

const longest = Duration.from_seconds(Int.max_value())

// It looks back over the current block of items and the one before, and so follows clocks that
// drift apart and routes that get slower.
pub type Baseline {
  block_size: Int,
  pub readonly fastest: Duration = longest,
  fastest_in_block: Duration = longest,
  items_in_block: Int = 0,
}
  claim @fastest <= @fastest_in_block and 0 <= @items_in_block < @block_size

pub fn Baseline.new(block_size: Int) -> Baseline {
  require block_size >= 1

  Baseline { block_size }
}

// Returns how much slower this trip was than the fastest, which it may itself become.
pub fn Baseline.measure(edit self, trip: Duration) -> Duration {
  claim @fastest == min(old @fastest, trip) and result == trip - @fastest

  @fastest = min(@fastest, trip)
  @fastest_in_block = min(@fastest_in_block, trip)
  trip - @fastest
}

// Counts the item that was just measured, and returns how far the baseline rose, if that ended a
// block.
pub fn Baseline.advance(edit self) -> Duration {
  claim result >= 0s

  @items_in_block += 1
  if @items_in_block < @block_size { return 0s }
  rise = @fastest_in_block - @fastest
  self = Baseline { block_size: @block_size, fastest: @fastest_in_block }
  rise
}
