// The terms in which the estimator's claims are written. They restate its rules apart from the
// code.

part of estimator

pub spec fn Estimator.fastest_trip(self) -> Duration { @baseline.fastest }

// The same, once it has allowed for drift until an item arrives at this time.
spec fn Estimator.fastest_trip_at(self, arrived: Duration) -> Duration {
  @baseline.as_of(arrived).fastest
}

// How much longer an item with these times took than that.
pub spec fn Estimator.lateness_of(self, created: Duration, arrived: Duration) -> Duration {
  max(arrived - created - @fastest_trip_at(arrived), 0s)
}

// The fastest recent trip, once an item with these times has arrived.
pub spec fn Estimator.fastest_trip_with(
  self,
  created: Duration,
  arrived: Duration,
  is_expiring: Bool,
) -> Duration {
  trip = arrived - created
  if @starts_afresh(created, arrived, is_expiring) {
    trip
  } else {
    min(@fastest_trip_at(arrived), trip)
  }
}

// It's over the maximum delay, or items are expiring and it would be within an interval.
pub spec fn is_unplayable(lateness: Duration, is_expiring: Bool, settings: ValidSettings) -> Bool {
  lateness > settings.max_delay
    or (is_expiring and settings.max_delay - lateness < settings.interval)
}

// With this item, every one has been unplayable for longer than a spike lasts.
// It isn't in a spike, and can't be jitter, or the onset or the start of their first or second.
// While a calm run is needed, an outlier is taken for none of those.
pub spec fn Estimator.starts_afresh(
  self,
  created: Duration,
  arrived: Duration,
  is_expiring: Bool,
) -> Bool {
  Settings { spike_threshold, spike_onset, spike_length, spike_spacing, .. } = @settings
  outage = @outage() else return false
  lateness = arrived - created - @fastest_trip_at(arrived)
  is_soon_after_outlier = @filter.last_outlier is some(time) and arrived - time <= spike_spacing
  overtime = arrived - (outage.overtime_since else arrived)
  may_be_spike = lateness - @lasting_delay() > spike_threshold or overtime < spike_onset
  may_be_jitter = lateness - @lasting_delay() <= spike_threshold
    and lateness <= @settings.max_delay
    and overtime <= spike_length + spike_threshold
  is_one_too_many = @filter.recent_spikes >= 2
    and (lateness - @lasting_delay() > spike_threshold
      or (outage.delay_before is some(delay) and lateness - delay > spike_threshold))
  is_unplayable(lateness, is_expiring, @settings)
    and arrived - outage.since > spike_length
    and (is_one_too_many
      or (not may_be_jitter and (not may_be_spike or is_soon_after_outlier or outage.spikes >= 2)))
    and not (@filter.began is some(began) and arrived - began <= spike_length)
}

// What one more item has done to the recent trips, and to the run that's over the maximum delay.
pub spec fn Estimator.has_measured(
  self,
  before: Estimator,
  created: Duration,
  arrived: Duration,
  is_expiring: Bool,
) -> Bool {
  trip = arrived - created
  if before.starts_afresh(created, arrived, is_expiring) {
    return @fastest_trip() == trip
      and @baseline.remembers(trip, 0)
      and @baseline.last_arrival == arrived
      and @outage() is none
  }

  is_lost = is_unplayable(trip - before.fastest_trip_at(arrived), is_expiring, @settings)
  @baseline.follows(before.baseline.as_of(arrived), trip, not @is_in_spike(arrived))
    and if is_lost { @has_extended_outage(before, trip, arrived) } else { @outage() is none }
}

spec fn Estimator.has_extended_outage(
  self,
  before: Estimator,
  trip: Duration,
  arrived: Duration,
) -> Bool {
  outage = @outage() else return false
  delay = before.lasting_delay()
  is_outlier = trip - before.fastest_trip_at(arrived) - delay > @settings.spike_threshold
  delay_before = if is_outlier { some(delay) } else { none }
  was = before.outage() else Outage { since: arrived, delay_before }
  if outage.since != was.since { return false }
  if outage.delay_before != (if @is_in_spike(arrived) { none } else { was.delay_before }) {
    return false
  }

  if @is_in_spike(arrived) {
    is_counted = before.outage() is not none and before.is_in_spike(arrived)
    return outage.overtime_since is none and outage.spikes == was.spikes + Int(not is_counted)
  }

  is_first = was.overtime_since is none and arrived - was.since > @settings.spike_length
  outage.spikes == was.spikes
    and outage.overtime_since == if is_first { some(arrived) } else { was.overtime_since }
}

// The lasting delay is within each step that allows for the one before, and for all these lessons.
spec fn Estimator.stays_within(self, before: Estimator, lessons: [Duration]) -> Bool {
  every step: Size {
    ceiling = delay_at(step, @settings)
    if before.lasting_delay().micros() <= ceiling
        and lessons.all(each => each.micros() <= ceiling) {
      @lasting_delay().micros() <= ceiling
    }
  }
}

// The lasting delay and the suspects are within this step, but for a spike's onset since `start`.
pub spec fn Estimator.is_under(self, step: Int, start: Duration?) -> Bool {
  ceiling = delay_at(step, @settings)
  @lasting_delay().micros() <= ceiling and @filter.is_under(ceiling, start)
}

// What one more item has done about spikes. A fresh start forgets them.
pub spec fn Estimator.has_sifted(
  self,
  before: Estimator,
  created: Duration,
  arrived: Duration,
  is_expiring: Bool,
) -> Bool {
  if before.starts_afresh(created, arrived, is_expiring) {
    return @filter.began is none
      and @filter.last_outlier is none
      and @filter.recent_spikes == 0
      and @filter.calm_items == 1
  }

  lateness = before.lateness_of(created, arrived)
  is_outlier = lateness - before.lasting_delay() > @settings.spike_threshold
  is_held = @lasting_delay() == before.lasting_delay()
  if @filter.last_outlier != (if is_outlier { some(arrived) } else { before.filter.last_outlier }) {
    return false
  }

  if not @filter.has_counted(before.filter, is_outlier, arrived, @settings) { return false }
  if before.is_in_spike(arrived) {
    return is_held
      and @filter.began == before.filter.began
      and identical(@filter.suspects, before.filter.suspects)
  }

  if is_outlier and before.filter.may_begin_spike(arrived, @settings) {
    return is_held and @filter.began == arrived and @filter.suspects.size == 0
  }

  @filter.began == before.filter.began
    and (is_outlier or every step: Size {
      every start: Duration? {
        if before.is_under(step, start) and before.fits_under(step, start, lateness, arrived) {
          @is_under(step, start)
        }
      }
    })
}

// An item is within this step, or else there's room and time for it in an onset since `start`.
pub spec fn Estimator.fits_under(
  self,
  step: Int,
  start: Duration?,
  lateness: Duration,
  arrived: Duration,
) -> Bool {
  time = start else return lateness.micros() <= delay_at(step, @settings)
  0s <= arrived - time < @settings.spike_onset and not @filter.is_full(@settings)
}
