// Turns the items' trip times into the lasting delay.

import ../config { ValidSettings }
import ./baseline { Baseline }
import ./histogram { Histogram }
import ./spikes { Sample, SpikeFilter }

pub type Estimator {
  pub readonly settings: ValidSettings,
  baseline: Baseline,
  histogram: Histogram,
  pub readonly filter: SpikeFilter,

  // Every item since this time has been later than the maximum delay.
  unplayable_since: Duration? = none,
}

// An item's lateness counts from `fastest_trip`, the fastest recent trip, which may be its own.
pub data Reading { fastest_trip: Duration, lateness: Duration, is_outlier: Bool }

pub fn Estimator.new(settings: ValidSettings) -> Estimator {
  claim identical(result.settings, settings)

  target_loss = (settings.target_loss * 1e6).round().to_int(0, 1_000_000)
    else panic("a valid target loss is from 0 to 1")
  var histogram = Histogram(steps_in(settings.max_delay, settings), settings.memory, target_loss)

  // This one made-up item holds the delay up until it's a smaller share than the target loss, which
  // is just when there are enough real items to judge by.
  histogram.record(steps_in(settings.initial_lateness, settings))
  Estimator { settings, baseline: Baseline(settings.memory), histogram, filter: SpikeFilter() }
}

pub fn Estimator.lasting_delay(self) -> Duration {
  claim @settings.min_delay <= result <= @settings.max_delay

  min(@settings.min_delay + @settings.resolution * @histogram.steps_needed(), @settings.max_delay)
}

pub fn Estimator.is_in_spike(self, now: Duration) -> Bool { @filter.is_in_spike(now, @settings) }

pub fn Estimator.lateness_of(self, created: Duration, arrived: Duration) -> Duration {
  max(arrived - created - @baseline.fastest, 0s)
}

// Takes in an item's times, and says how late it was.
pub fn Estimator.observe(edit self, created: Duration, arrived: Duration) -> Reading {
  claim result.lateness >= 0s and identical(@settings, old @settings)
  claim result.fastest_trip == (old self).fastest_trip_with(created, arrived)
  claim result.fastest_trip <= @fastest_trip()
  claim result.lateness == arrived - created - result.fastest_trip
  claim result.is_outlier
    == (result.lateness - (old self).lasting_delay() > @settings.spike_threshold)

  if @has_lost_track(created, arrived) { self = Estimator(@settings) }
  lateness = @baseline.measure(arrived - created)
  fastest_trip = @baseline.fastest
  @unplayable_since = if lateness > @settings.max_delay {
    @unplayable_since else arrived
  } else {
    none
  }

  lasting_delay = @lasting_delay()
  lessons = @filter.sift(Sample { lateness, arrived }, lasting_delay, @settings)
  spec sifted = self
  for at, lesson in lessons {
    // The law about spikes only needs the case of one lesson, from an item that was on time.
    invariant if at == 0 { identical(self, sifted) }
    invariant if at == 1 and lessons[0] <= lasting_delay { @lasting_delay() <= lasting_delay }

    @learn(lesson)
  }

  // A spike mustn't raise the baseline either, since every item would be held that much longer.
  if not @is_in_spike(arrived) { @advance_baseline() }
  is_outlier = spikes.is_outlier(lateness, lasting_delay, @settings)
  Reading { fastest_trip, lateness, is_outlier }
}

// If nothing has been playable for longer than a spike lasts, the sender's clock has jumped or the
// route has changed. Waiting for the baseline to catch up would lose many seconds of items.
fn Estimator.has_lost_track(self, created: Duration, arrived: Duration) -> Bool {
  since = @unplayable_since else return false
  lateness = @lateness_of(created, arrived)
  begins_spike =
    @filter.is_calm(arrived, @settings) and spikes.is_outlier(lateness, @lasting_delay(), @settings)
  if begins_spike or @is_in_spike(arrived) { return false }
  lateness > @settings.max_delay and arrived - since > @settings.spike_length
}

fn Estimator.learn(edit self, lateness: Duration) {
  spec before = (old self).lasting_delay()

  claim identical(self, Estimator { ..old self, histogram: @histogram })
  claim if lateness <= before { @lasting_delay() <= before }

  prove if lateness <= before { steps_in(lateness, @settings) <= @histogram.steps_needed() }
  @histogram.record(steps_in(lateness, @settings))
}

fn Estimator.advance_baseline(edit self) {
  claim @lasting_delay() <= (old self).lasting_delay()

  // Without the shift, a slower route would be paid for twice: in the baseline and in the delay.
  rise = @baseline.advance()
  if rise > 0s {
    @histogram.shift_down(rise / @settings.resolution)
    @filter.shift_down(rise)
  }
}

// The fewest steps above the minimum delay that would allow for this lateness.
fn steps_in(lateness: Duration, settings: ValidSettings) -> Int {
  (lateness - settings.min_delay).micros().ceil_div(settings.resolution.micros())
}

pub spec fn Estimator.fastest_trip(self) -> Duration { @baseline.fastest }

// The fastest recent trip, once an item with these times has arrived.
pub spec fn Estimator.fastest_trip_with(self, created: Duration, arrived: Duration) -> Duration {
  trip = arrived - created
  if @has_lost_track(created, arrived) { trip } else { min(@fastest_trip(), trip) }
}

// There's been no recent outlier, no late item is waiting to be learned, and the last could play.
pub spec fn Estimator.is_settled(self, now: Duration) -> Bool {
  @filter.is_rising(now, 0, @settings) and @unplayable_since is none
}

pub spec fn Estimator.was_playable_until(self, time: Duration) -> Bool {
  if @unplayable_since is some(since) { since >= time } else { true }
}
