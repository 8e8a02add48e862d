// What's measured of one item as it arrives.

import ../config { ValidSettings }

pub data Reading {
  arrived: Duration,

  // The lateness counts from the fastest recent trip, which may be the item's own.
  fastest_trip: Duration,
  lateness: Duration,

  // The lasting delay from just before the item, which the item itself may raise.
  lasting_delay: Duration,
}

// An outlier is an item that's later than the lasting delay by more than the spike threshold.
pub fn Reading.is_outlier(self, settings: ValidSettings) -> Bool {
  @lateness - @lasting_delay > settings.spike_threshold
}
