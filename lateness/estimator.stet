// Turns the items' trip times into the lasting delay.

import ../config { Settings, ValidSettings }
import ./baseline { Baseline }
import ./histogram { Histogram }
import ./loss { Heard, delay_at }
import ./outage { Outage, OutageWatch }
import ./reading { Reading }
import ./spikes { Sample, SpikeFilter }

pub type Estimator {
  pub readonly settings: ValidSettings,
  pub readonly baseline: Baseline,
  histogram: Histogram,
  pub readonly filter: SpikeFilter,
  watch: OutageWatch,

  // Each lateness that the histogram has learned.
  pub readonly heard: ProofOnly<Heard>,
}
  claim @baseline.block_size == @settings.memory

  // The histogram's steps just reach the maximum delay, and its weights are those of that list.
  claim delay_at(@histogram.later_than.size - 1, @settings)
    < @settings.max_delay.micros()
    <= delay_at(@histogram.later_than.size, @settings)
  claim @histogram.memory == @settings.memory
    and loss.target_millionths(@settings) == @histogram.target_loss
  claim @histogram.total == loss.total_weight(@heard.items, @settings.memory)
  claim every steps, weight in @histogram.later_than {
    weight == loss.lost_weight(@heard.items, delay_at(steps, @settings), @settings.memory)
  }

pub fn Estimator.new(settings: ValidSettings) -> Estimator {
  claim identical(result.settings, settings)
  claim result.baseline == Baseline(settings.memory) and result.outage() is none
  claim identical(result.filter, SpikeFilter())
  claim result.heard.items == [settings.initial_lateness.micros()]

  target_loss = (settings.target_loss * 1e6).round().to_int(0, 1_000_000)
    else panic("a valid target loss is from 0 to 1")
  var estimator = Estimator {
    settings,
    baseline: Baseline(settings.memory),
    histogram: Histogram(steps_in(settings.max_delay, settings), settings.memory, target_loss),
    filter: SpikeFilter(),
    watch: OutageWatch(),
    heard: proof_only(Heard { items: [] }),
  }

  // This one made-up item holds the delay up until it's a smaller share than the target loss, which
  // is just when there are enough real items to judge by.
  estimator.learn(settings.initial_lateness)
  estimator
}

pub fn Estimator.lasting_delay(self) -> Duration {
  claim @settings.min_delay <= result <= @settings.max_delay
  claim loss.is_shortest(result, @heard.items, @settings)

  min(@settings.min_delay + @settings.resolution * @histogram.steps_needed(), @settings.max_delay)
}

pub fn Estimator.outage(self) -> Outage? { @watch.current }

pub fn Estimator.is_in_spike(self, now: Duration) -> Bool { @filter.is_in_spike(now, @settings) }

// Takes in an item's times, and says how late it was. `is_expiring` says that the last item to
// leave the buffer had passed the maximum delay.
pub fn Estimator.observe(
  edit self,
  created: Duration,
  arrived: Duration,
  is_expiring: Bool,
) -> Reading {
  claim result.arrived == arrived and result.lateness >= 0s and identical(@settings, old @settings)
  claim result.fastest_trip == (old self).fastest_trip_with(created, arrived, is_expiring)
  claim result.fastest_trip <= @fastest_trip()
  claim result.lateness == arrived - created - result.fastest_trip
  claim if (old self).starts_afresh(created, arrived, is_expiring) {
    result.lateness == 0s and result.lasting_delay >= 0s
  } else {
    result.lasting_delay == (old self).lasting_delay()
  }

  claim @has_measured(old self, created, arrived, is_expiring)
  claim @has_sifted(old self, created, arrived, is_expiring)

  // Outside a spike, an item counts with its real lateness, now or once it's no longer a suspect.
  claim if not @is_in_spike(arrived) and @fastest_trip() == result.fastest_trip {
    @heard.items.last() == result.lateness.micros()
      or @filter.suspects.last() == Sample { lateness: result.lateness, arrived }
  }

  var reading = @measure(created, arrived)
  if @watch.has_lost_track(reading, is_expiring, @filter, @settings) {
    self = Estimator(@settings)
    reading = @measure(created, arrived)
  }

  phase = @filter.phase_of(reading, @settings)
  @watch.note(reading, is_expiring, phase, @settings)
  lessons = @filter.sift(reading, @settings)
  @learn_each(lessons)

  // A spike mustn't raise the baseline either, since every item would be held that much longer.
  if phase is :outside { @advance_baseline() }
  reading
}

fn Estimator.measure(edit self, created: Duration, arrived: Duration) -> Reading {
  lateness = @baseline.measure(arrived - created, arrived)
  Reading { arrived, fastest_trip: @baseline.fastest, lateness, lasting_delay: @lasting_delay() }
}

fn Estimator.learn_each(edit self, lessons: [Duration]) {
  spec before = old self

  claim identical(self, Estimator { ..before, histogram: @histogram, heard: @heard })
  claim if lessons.last() is some(last) {
    @heard.items.last() == last.micros()
  } else {
    identical(self, before)
  }

  claim @stays_within(before, lessons)

  for at, lesson in lessons {
    invariant identical(self, Estimator { ..before, histogram: @histogram, heard: @heard })
    invariant if at == 0 { identical(self, before) }
    invariant if at > 0 { @heard.items.last() == lessons[at - 1].micros() }
    invariant @stays_within(before, lessons)

    @learn(lesson)
  }
}

fn Estimator.learn(edit self, lateness: Duration) {
  spec before = (old self).lasting_delay()

  claim identical(self, Estimator { ..old self, histogram: @histogram, heard: @heard })
  claim @heard.items == old @heard.items + [lateness.micros()]
  claim every step: Size {
    ceiling = delay_at(step, @settings)
    if max(before, lateness).micros() <= ceiling { @lasting_delay().micros() <= ceiling }
  }

  @histogram.record(steps_in(lateness, @settings))
  @heard = proof_only(Heard { items: @heard.items + [lateness.micros()] })
}

fn Estimator.advance_baseline(edit self) {
  claim @lasting_delay() <= (old self).lasting_delay()
  claim identical(@settings, old @settings) and @watch == old @watch
  claim @filter.is_no_later_than(old @filter)
  claim @baseline.has_advanced(old @baseline)
  claim @fastest_trip() >= (old self).fastest_trip()
  claim if @fastest_trip() == (old self).fastest_trip() {
    @heard.items == old @heard.items and identical(@filter, old @filter)
  }

  // Without the shift, a slower route would be paid for twice: in the baseline and in the delay.
  rise = @baseline.advance()
  if rise > 0s {
    @lessen(rise / @settings.resolution)
    @filter.shift_down(rise)
  }
}

fn Estimator.lessen(edit self, steps: Int) {
  require steps >= 0
  spec was = old @heard.items
  spec most = delay_at(old @histogram.later_than.size, old @settings)
  spec rise = steps * (old @settings).resolution.micros()

  claim identical(self, Estimator { ..old self, histogram: @histogram, heard: @heard })
  claim @heard.items == loss.lessened(was, most, rise)
  claim @lasting_delay() <= (old self).lasting_delay()

  @histogram.shift_down(steps)
  @heard = proof_only(Heard { items: loss.lessened(was, most, rise) })
  prove every at, weight in @histogram.later_than {
    weight == loss.lost_weight(@heard.items, delay_at(at, @settings), @settings.memory)
  } by {
    loss.lessening_moves_weights(was, most, rise, delay_at(at, @settings), @settings.memory)
    prove delay_at(at, @settings) + rise == delay_at(at + steps, @settings)
  }
}

// The fewest steps above the minimum delay that would allow for this lateness.
fn steps_in(lateness: Duration, settings: ValidSettings) -> Int {
  claim every steps: Size {
    (result > steps) == (lateness.micros() > delay_at(steps, settings))
  }

  (lateness - settings.min_delay).micros().ceil_div(settings.resolution.micros())
}

pub spec fn Estimator.fastest_trip(self) -> Duration { @baseline.fastest }

// The same, once it has allowed for drift until an item arrives at this time.
spec fn Estimator.fastest_trip_at(self, arrived: Duration) -> Duration {
  @baseline.as_of(arrived).fastest
}

// How much longer an item with these times took than that.
pub spec fn Estimator.lateness_of(self, created: Duration, arrived: Duration) -> Duration {
  max(arrived - created - @fastest_trip_at(arrived), 0s)
}

// The fastest recent trip, once an item with these times has arrived.
pub spec fn Estimator.fastest_trip_with(
  self,
  created: Duration,
  arrived: Duration,
  is_expiring: Bool,
) -> Duration {
  trip = arrived - created
  if @starts_afresh(created, arrived, is_expiring) {
    trip
  } else {
    min(@fastest_trip_at(arrived), trip)
  }
}

// It's over the maximum delay, or items are expiring and it would be within an interval.
pub spec fn is_unplayable(lateness: Duration, is_expiring: Bool, settings: ValidSettings) -> Bool {
  lateness > settings.max_delay
    or (is_expiring and settings.max_delay - lateness < settings.interval)
}

// With this item, every one has been unplayable for longer than a spike lasts.
// It isn't in a spike, and can't be jitter, or the onset or the start of their first or second.
// While a calm run is needed, an outlier is taken for none of those.
pub spec fn Estimator.starts_afresh(
  self,
  created: Duration,
  arrived: Duration,
  is_expiring: Bool,
) -> Bool {
  Settings { spike_threshold, spike_onset, spike_length, spike_spacing, .. } = @settings
  outage = @outage() else return false
  lateness = arrived - created - @fastest_trip_at(arrived)
  is_soon_after_outlier = @filter.last_outlier is some(time) and arrived - time <= spike_spacing
  overtime = arrived - (outage.overtime_since else arrived)
  may_be_spike = lateness - @lasting_delay() > spike_threshold or overtime < spike_onset
  may_be_jitter = lateness - @lasting_delay() <= spike_threshold
    and lateness <= @settings.max_delay
    and overtime <= spike_length + spike_threshold
  is_one_too_many = @filter.recent_spikes >= 2
    and (lateness - @lasting_delay() > spike_threshold
      or (outage.delay_before is some(delay) and lateness - delay > spike_threshold))
  is_unplayable(lateness, is_expiring, @settings)
    and arrived - outage.since > spike_length
    and (is_one_too_many
      or (not may_be_jitter and (not may_be_spike or is_soon_after_outlier or outage.spikes >= 2)))
    and not (@filter.began is some(began) and arrived - began <= spike_length)
}

// What one more item has done to the recent trips, and to the run that's over the maximum delay.
pub spec fn Estimator.has_measured(
  self,
  before: Estimator,
  created: Duration,
  arrived: Duration,
  is_expiring: Bool,
) -> Bool {
  trip = arrived - created
  if before.starts_afresh(created, arrived, is_expiring) {
    return @fastest_trip() == trip
      and @baseline.remembers(trip, 0)
      and @baseline.last_arrival == arrived
      and @outage() is none
  }

  is_lost = is_unplayable(trip - before.fastest_trip_at(arrived), is_expiring, @settings)
  @baseline.follows(before.baseline.as_of(arrived), trip, not @is_in_spike(arrived))
    and if is_lost { @has_extended_outage(before, trip, arrived) } else { @outage() is none }
}

spec fn Estimator.has_extended_outage(
  self,
  before: Estimator,
  trip: Duration,
  arrived: Duration,
) -> Bool {
  outage = @outage() else return false
  delay = before.lasting_delay()
  is_outlier = trip - before.fastest_trip_at(arrived) - delay > @settings.spike_threshold
  delay_before = if is_outlier { some(delay) } else { none }
  was = before.outage() else Outage { since: arrived, delay_before }
  if outage.since != was.since { return false }
  if outage.delay_before != (if @is_in_spike(arrived) { none } else { was.delay_before }) {
    return false
  }

  if @is_in_spike(arrived) {
    is_counted = before.outage() is not none and before.is_in_spike(arrived)
    return outage.overtime_since is none and outage.spikes == was.spikes + Int(not is_counted)
  }

  is_first = was.overtime_since is none and arrived - was.since > @settings.spike_length
  outage.spikes == was.spikes
    and outage.overtime_since == if is_first { some(arrived) } else { was.overtime_since }
}

// The lasting delay is within each step that allows for the one before, and for all these lessons.
spec fn Estimator.stays_within(self, before: Estimator, lessons: [Duration]) -> Bool {
  every step: Size {
    ceiling = delay_at(step, @settings)
    if before.lasting_delay().micros() <= ceiling
        and lessons.all(each => each.micros() <= ceiling) {
      @lasting_delay().micros() <= ceiling
    }
  }
}

// The lasting delay and the suspects are within this step, but for a spike's onset since `start`.
pub spec fn Estimator.is_under(self, step: Int, start: Duration?) -> Bool {
  ceiling = delay_at(step, @settings)
  @lasting_delay().micros() <= ceiling and @filter.is_under(ceiling, start)
}

// What one more item has done about spikes. A fresh start forgets them.
pub spec fn Estimator.has_sifted(
  self,
  before: Estimator,
  created: Duration,
  arrived: Duration,
  is_expiring: Bool,
) -> Bool {
  if before.starts_afresh(created, arrived, is_expiring) {
    return @filter.began is none
      and @filter.last_outlier is none
      and @filter.recent_spikes == 0
      and @filter.calm_items == 1
  }

  lateness = before.lateness_of(created, arrived)
  is_outlier = lateness - before.lasting_delay() > @settings.spike_threshold
  is_held = @lasting_delay() == before.lasting_delay()
  if @filter.last_outlier != (if is_outlier { some(arrived) } else { before.filter.last_outlier }) {
    return false
  }

  if not @filter.has_counted(before.filter, is_outlier, arrived, @settings) { return false }
  if before.is_in_spike(arrived) {
    return is_held
      and @filter.began == before.filter.began
      and identical(@filter.suspects, before.filter.suspects)
  }

  if is_outlier and before.filter.may_begin_spike(arrived, @settings) {
    return is_held and @filter.began == arrived and @filter.suspects.size == 0
  }

  @filter.began == before.filter.began
    and (is_outlier or every step: Size {
      every start: Duration? {
        if before.is_under(step, start) and before.fits_under(step, start, lateness, arrived) {
          @is_under(step, start)
        }
      }
    })
}

// An item is within this step, or else there's room and time for it in an onset since `start`.
pub spec fn Estimator.fits_under(
  self,
  step: Int,
  start: Duration?,
  lateness: Duration,
  arrived: Duration,
) -> Bool {
  time = start else return lateness.micros() <= delay_at(step, @settings)
  0s <= arrived - time < @settings.spike_onset and not @filter.is_full(@settings)
}
