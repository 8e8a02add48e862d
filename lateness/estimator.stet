// Turns the items' trip times into the lasting delay.

part claims/estimator

import ../config { Settings, ValidSettings }
import ./baseline { Baseline }
import ./histogram { Histogram }
import ./loss { Heard, delay_at }
import ./outage { Outage, OutageWatch }
import ./reading { Reading }
import ./spikes { Sample, SpikeFilter }

pub type Estimator {
  pub readonly settings: ValidSettings,
  pub readonly baseline: Baseline,
  histogram: Histogram,
  pub readonly filter: SpikeFilter,
  watch: OutageWatch,

  // Each lateness that the histogram has learned.
  pub readonly heard: ProofOnly<Heard>,
}
  claim @baseline.block_size == @settings.memory

  // The histogram's steps just reach the maximum delay, and its weights are those of that list.
  claim delay_at(@histogram.later_than.size - 1, @settings)
    < @settings.max_delay.micros()
    <= delay_at(@histogram.later_than.size, @settings)
  claim @histogram.memory == @settings.memory
    and loss.target_millionths(@settings) == @histogram.target_loss
  claim @histogram.total == loss.total_weight(@heard.items, @settings.memory)
  claim every steps, weight in @histogram.later_than {
    weight == loss.lost_weight(@heard.items, delay_at(steps, @settings), @settings.memory)
  }

pub fn Estimator.new(settings: ValidSettings) -> Estimator {
  claim identical(result.settings, settings)
  claim result.baseline == Baseline(settings.memory) and result.outage() is none
  claim identical(result.filter, SpikeFilter())
  claim result.heard.items == [settings.initial_lateness.micros()]

  target_loss = (settings.target_loss * 1e6).round().to_int(0, 1_000_000)
    else panic("a valid target loss is from 0 to 1")
  var estimator = Estimator {
    settings,
    baseline: Baseline(settings.memory),
    histogram: Histogram(steps_in(settings.max_delay, settings), settings.memory, target_loss),
    filter: SpikeFilter(),
    watch: OutageWatch(),
    heard: proof_only(Heard { items: [] }),
  }

  // This one made-up item holds the delay up until it's a smaller share than the target loss, which
  // is just when there are enough real items to judge by.
  estimator.learn(settings.initial_lateness)
  estimator
}

pub fn Estimator.lasting_delay(self) -> Duration {
  claim @settings.min_delay <= result <= @settings.max_delay
  claim loss.is_shortest(result, @heard.items, @settings)

  min(@settings.min_delay + @settings.resolution * @histogram.steps_needed(), @settings.max_delay)
}

pub fn Estimator.outage(self) -> Outage? { @watch.current }

pub fn Estimator.is_in_spike(self, now: Duration) -> Bool { @filter.is_in_spike(now, @settings) }

// Takes in an item's times, and says how late it was. `is_expiring` says that the last item to
// leave the buffer had passed the maximum delay.
pub fn Estimator.observe(
  edit self,
  created: Duration,
  arrived: Duration,
  is_expiring: Bool,
) -> Reading {
  claim result.arrived == arrived and result.lateness >= 0s and identical(@settings, old @settings)
  claim result.fastest_trip == (old self).fastest_trip_with(created, arrived, is_expiring)
  claim result.fastest_trip <= @fastest_trip()
  claim result.lateness == arrived - created - result.fastest_trip
  claim if (old self).starts_afresh(created, arrived, is_expiring) {
    result.lateness == 0s and result.lasting_delay >= 0s
  } else {
    result.lasting_delay == (old self).lasting_delay()
  }

  claim @has_measured(old self, created, arrived, is_expiring)
  claim @has_sifted(old self, created, arrived, is_expiring)

  // Outside a spike, an item counts with its real lateness, now or once it's no longer a suspect.
  claim if not @is_in_spike(arrived) and @fastest_trip() == result.fastest_trip {
    @heard.items.last() == result.lateness.micros()
      or @filter.suspects.last() == Sample { lateness: result.lateness, arrived }
  }

  var reading = @measure(created, arrived)
  if @watch.has_lost_track(reading, is_expiring, @filter, @settings) {
    self = Estimator(@settings)
    reading = @measure(created, arrived)
  }

  phase = @filter.phase_of(reading, @settings)
  @watch.note(reading, is_expiring, phase, @settings)
  lessons = @filter.sift(reading, @settings)
  @learn_each(lessons)

  // A spike mustn't raise the baseline either, since every item would be held that much longer.
  if phase is :outside { @advance_baseline() }
  reading
}

fn Estimator.measure(edit self, created: Duration, arrived: Duration) -> Reading {
  lateness = @baseline.measure(arrived - created, arrived)
  Reading { arrived, fastest_trip: @baseline.fastest, lateness, lasting_delay: @lasting_delay() }
}

fn Estimator.learn_each(edit self, lessons: [Duration]) {
  spec before = old self

  claim identical(self, Estimator { ..before, histogram: @histogram, heard: @heard })
  claim if lessons.last() is some(last) {
    @heard.items.last() == last.micros()
  } else {
    identical(self, before)
  }

  claim @stays_within(before, lessons)

  for lesson in lessons { @learn(lesson) }
}

fn Estimator.learn(edit self, lateness: Duration) {
  spec before = (old self).lasting_delay()

  claim identical(self, Estimator { ..old self, histogram: @histogram, heard: @heard })
  claim @heard.items == old @heard.items + [lateness.micros()]
  claim every step: Size {
    ceiling = delay_at(step, @settings)
    if max(before, lateness).micros() <= ceiling { @lasting_delay().micros() <= ceiling }
  }

  @histogram.record(steps_in(lateness, @settings))
  @heard = proof_only(Heard { items: @heard.items + [lateness.micros()] })
}

fn Estimator.advance_baseline(edit self) {
  claim @lasting_delay() <= (old self).lasting_delay()
  claim identical(@settings, old @settings) and @watch == old @watch
  claim @filter.is_no_later_than(old @filter)
  claim @baseline.has_advanced(old @baseline)
  claim @fastest_trip() >= (old self).fastest_trip()
  claim if @fastest_trip() == (old self).fastest_trip() {
    @heard.items == old @heard.items and identical(@filter, old @filter)
  }

  // Without the shift, a slower route would be paid for twice: in the baseline and in the delay.
  rise = @baseline.advance()
  if rise > 0s {
    @lessen(rise / @settings.resolution)
    @filter.shift_down(rise)
  }
}

fn Estimator.lessen(edit self, steps: Int) {
  require steps >= 0
  spec was = old @heard.items
  spec most = delay_at(old @histogram.later_than.size, old @settings)
  spec rise = steps * (old @settings).resolution.micros()

  claim identical(self, Estimator { ..old self, histogram: @histogram, heard: @heard })
  claim @heard.items == loss.lessened(was, most, rise)
  claim @lasting_delay() <= (old self).lasting_delay()

  @histogram.shift_down(steps)
  @heard = proof_only(Heard { items: loss.lessened(was, most, rise) })
  prove every at, weight in @histogram.later_than {
    weight == loss.lost_weight(@heard.items, delay_at(at, @settings), @settings.memory)
  } by {
    loss.lessening_moves_weights(was, most, rise, delay_at(at, @settings), @settings.memory)
    prove delay_at(at, @settings) + rise == delay_at(at + steps, @settings)
  }
}

// The fewest steps above the minimum delay that would allow for this lateness.
fn steps_in(lateness: Duration, settings: ValidSettings) -> Int {
  claim every steps: Size {
    (result > steps) == (lateness.micros() > delay_at(steps, settings))
  }

  (lateness - settings.min_delay).micros().ceil_div(settings.resolution.micros())
}
