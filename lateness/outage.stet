// Notices when the recent trips no longer apply.
//
// An outage is a run of items that were all too late to play. If one outlasts a spike, the sender's
// clock has jumped or the route has changed, and waiting for the baseline to catch up would lose
// many seconds of items. So measuring starts afresh, once nothing else can explain the outage.

import ../config { ValidSettings }
import ./reading { Reading }
import ./spikes { Phase, SpikeFilter }

pub data Outage {
  since: Duration,

  // The lasting delay from before it, if it began with an outlier and has been in no spike.
  delay_before: Duration?,

  // How many spikes its items have been in.
  spikes: Int = 0,

  // The first arrival since it outlasted a spike's length, and since its last spike. That item may
  // be jitter, or the onset of another spike.
  overtime_since: Duration? = none,
}

// The outage that the last item to arrive was in, if it was in one.
pub type OutageWatch { pub readonly current: Outage? = none }

pub fn OutageWatch.new() -> OutageWatch { OutageWatch {} }

// Whether measuring should start afresh with this item, which the filter hasn't sifted yet.
pub fn OutageWatch.has_lost_track(
  self,
  reading: Reading,
  is_expiring: Bool,
  filter: SpikeFilter,
  settings: ValidSettings,
) -> Bool {
  @current is some(outage)
    and is_unplayable(reading, is_expiring, settings)
    and outage.is_in_overtime(reading, settings)
    and not filter.is_in_spike(reading.arrived, settings)
    and not outage.has_other_explanation(reading, filter, settings)
}

// Takes in an item, which ends the outage if it can play, and otherwise begins or extends one.
pub fn OutageWatch.note(
  edit self,
  reading: Reading,
  is_expiring: Bool,
  phase: Phase,
  settings: ValidSettings,
) {
  if not is_unplayable(reading, is_expiring, settings) {
    @current = none
    return
  }

  var outage = @current else Outage.beginning_with(reading, settings)
  if phase is not :outside {
    outage.delay_before = none
    outage.overtime_since = none
    if phase is :first or @current is none { outage.spikes += 1 }
  } else if outage.is_in_overtime(reading, settings) {
    outage.overtime_since = outage.overtime_since else reading.arrived
  }

  @current = outage
}

// An item that's within an interval of the maximum delay may pass it before the next tick. Once
// items are expiring, such an item is no more playable than a later one.
fn is_unplayable(reading: Reading, is_expiring: Bool, settings: ValidSettings) -> Bool {
  reading.lateness > settings.max_delay - if is_expiring { settings.interval } else { 0s }
}

fn Outage.beginning_with(reading: Reading, settings: ValidSettings) -> Outage {
  delay_before = if reading.is_outlier(settings) { some(reading.lasting_delay) } else { none }
  Outage { since: reading.arrived, delay_before }
}

// Whether it has gone on for longer than a spike lasts, as this item arrives.
fn Outage.is_in_overtime(self, reading: Reading, settings: ValidSettings) -> Bool {
  reading.arrived - @since > settings.spike_length
}

fn Outage.overtime(self, reading: Reading) -> Duration {
  reading.arrived - (@overtime_since else reading.arrived)
}

// Whether an item in overtime may yet turn out to be jitter, or part of a spike.
fn Outage.has_other_explanation(
  self,
  reading: Reading,
  filter: SpikeFilter,
  settings: ValidSettings,
) -> Bool {
  // An outlier isn't jitter, and it's no spike either while none can begin.
  if filter.needs_calm_run() and @has_outlier(reading, settings) { return false }
  @may_be_jitter(reading, settings) or @may_be_spike(reading, filter, settings)
}

// With no spike to hold the lasting delay down, the outage's items may have raised it themselves.
// So an item is also judged by the lasting delay from before them.
fn Outage.has_outlier(self, reading: Reading, settings: ValidSettings) -> Bool {
  reading.is_outlier(settings)
    or (@delay_before is some(lasting_delay)
      and Reading { ..reading, lasting_delay }.is_outlier(settings))
}

// What could be mere jitter has to go on by itself, or a spike before it would raise the delay. It
// gets the threshold's time as well, since a gap's first items lose their turns anyway.
fn Outage.may_be_jitter(self, reading: Reading, settings: ValidSettings) -> Bool {
  not reading.is_outlier(settings)
    and reading.lateness <= settings.max_delay
    and @overtime(reading) <= settings.spike_length + settings.spike_threshold
}

// In a calm time, the item may begin a spike or be the onset of one. Only two spikes are allowed
// for, or each short burst of a stream would pass for another, and it would never play again.
fn Outage.may_be_spike(
  self,
  reading: Reading,
  filter: SpikeFilter,
  settings: ValidSettings,
) -> Bool {
  @spikes < 2
    and filter.is_calm(reading.arrived, settings)
    and (reading.is_outlier(settings) or @overtime(reading) < settings.spike_onset)
}
