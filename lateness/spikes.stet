// Keeps isolated spikes out of the histogram.
//
// An outlier that comes in a calm time begins a spike, and everything around it is set aside.
// That's only learned from if another outlier shows that the spike wasn't brief, or wasn't
// isolated.
//
// Pauses alone may keep two spikes apart, but a third needs a calm run of items before it.
// Otherwise each short burst's jitter would pass for another spike, and never be learned.

import ../config { ValidSettings }
import ./reading { Reading }

pub data Sample { lateness: Duration, arrived: Duration }

fn Sample.of(reading: Reading) -> Sample {
  Sample { lateness: reading.lateness, arrived: reading.arrived }
}

// Where an item falls: outside any spike, or as the first of one or a later one.
pub type Phase = outside | first | later

pub type SpikeFilter {
  // Recent items that were later than the lasting delay. They may yet prove to be a spike's onset.
  pub readonly suspects: Deque<Sample> = Deque(),
  pub readonly last_outlier: Duration? = none,

  // When the last spike began, and the lateness of its items.
  pub readonly began: Duration? = none,
  set_aside: List<Duration> = [],

  // The items that have come since the last outlier, and the spikes since the last calm run.
  pub readonly calm_items: Int = 0,
  pub readonly recent_spikes: Int = 0,
}

pub fn SpikeFilter.new() -> SpikeFilter { SpikeFilter {} }

pub fn SpikeFilter.is_in_spike(self, now: Duration, settings: ValidSettings) -> Bool {
  @began is some(time) and now - time <= settings.spike_length
}

pub fn SpikeFilter.is_calm(self, now: Duration, settings: ValidSettings) -> Bool {
  if @last_outlier is some(time) { now - time > settings.spike_spacing } else { true }
}

// Whether no spike may begin, however long it's been since the last outlier.
pub fn SpikeFilter.needs_calm_run(self) -> Bool { @recent_spikes >= 2 }

// Where an item that hasn't been sifted yet falls.
pub fn SpikeFilter.phase_of(self, reading: Reading, settings: ValidSettings) -> Phase {
  if @is_in_spike(reading.arrived, settings) { return :later }
  begins_spike =
    reading.is_outlier(settings) and @is_calm(reading.arrived, settings) and not @needs_calm_run()
  if begins_spike { :first } else { :outside }
}

// Takes in an item, and returns each lateness that the histogram should now learn.
pub fn SpikeFilter.sift(edit self, reading: Reading, settings: ValidSettings) -> List<Duration> {
  spec before = old self
  spec is_outlier = reading.lateness - reading.lasting_delay > settings.spike_threshold

  claim @last_outlier == if is_outlier { some(reading.arrived) } else { before.last_outlier }
  claim @has_counted(before, is_outlier, reading.arrived, settings)
  claim if before.is_in_spike(reading.arrived, settings) {
    result.size == 0 and @began == before.began and identical(@suspects, before.suspects)
  } else if is_outlier and before.may_begin_spike(reading.arrived, settings) {
    result.size == 0 and @began == reading.arrived and @suspects.size == 0
  } else {
    @began == before.began
  }

  claim if not @is_in_spike(reading.arrived, settings) {
    result.last() == reading.lateness or @suspects.last() == Sample.of(reading)
  }

  // Unless an outlier comes or a suspect is cleared, nothing above the lasting delay is learned.
  claim if not is_outlier
      and not before.is_in_spike(reading.arrived, settings)
      and not before.can_clear_suspect(reading.arrived, settings) {
    if reading.lateness > reading.lasting_delay and settings.spike_onset > 0s {
      result.size == 0 and @suspects.items() == before.suspects.items() + [Sample.of(reading)]
    } else {
      result == [reading.lateness] and identical(@suspects, before.suspects)
    }
  }

  // Only an outlier brings back what was set aside.
  claim if not is_outlier {
    every lesson in result {
      before.may_clear(lesson, reading.arrived, settings)
        or (lesson == reading.lateness
          and (lesson <= reading.lasting_delay or settings.spike_onset == 0s))
    }
  }

  claim every suspect in @suspects {
    suspect == Sample.of(reading) or before.suspects.items().has(suspect)
  }

  phase = @phase_of(reading, settings)
  @count(reading, settings)
  match phase {
    :outside => return @lessons_from(reading, settings)
    :first => @begin_spike(reading)
    :later => if @set_aside.size < settings.capacity { @set_aside.push(reading.lateness) }
  }

  []
}

// Makes the items that it's holding less late, because the baseline has risen since they came.
pub fn SpikeFilter.shift_down(edit self, rise: Duration) {
  require rise >= 0s
  claim @is_no_later_than(old self)

  for at in 0..@suspects.size { @suspects[at].lateness -= rise }
  for edit lateness in @set_aside { lateness -= rise }
}

// An outlier ends the run of calm items, and any other item adds to it.
fn SpikeFilter.count(edit self, reading: Reading, settings: ValidSettings) {
  if reading.is_outlier(settings) {
    @last_outlier = reading.arrived
    @calm_items = 0
  } else {
    @calm_items += 1
    if @calm_items >= settings.spike_spacing / settings.interval { @recent_spikes = 0 }
  }
}

// What can be learned, now that an item has come outside a spike.
fn SpikeFilter.lessons_from(
  edit self,
  reading: Reading,
  settings: ValidSettings,
) -> List<Duration> {
  var lessons = @clear_suspects(reading.arrived, settings)
  if reading.is_outlier(settings) { lessons += replace(edit @set_aside, []) }
  if reading.lateness > reading.lasting_delay and settings.spike_onset > 0s {
    @suspects.push_back(Sample.of(reading))
  } else {
    lessons.push(reading.lateness)
  }

  lessons
}

fn SpikeFilter.begin_spike(edit self, outlier: Reading) {
  @began = outlier.arrived
  @recent_spikes += 1
  @set_aside = @suspects.map(suspect => suspect.lateness) + [outlier.lateness]
  @suspects.clear()
}

fn SpikeFilter.clear_suspects(edit self, now: Duration, settings: ValidSettings) -> List<Duration> {
  spec before = old self

  claim identical(self, SpikeFilter { ..before, suspects: @suspects })
  claim every lateness in result { before.may_clear(lateness, now, settings) }
  claim every suspect in @suspects { before.suspects.items().has(suspect) }
  claim if not before.can_clear_suspect(now, settings) {
    result.size == 0 and identical(self, before)
  }

  var cleared = List<Duration>()
  while @can_clear_suspect(now, settings) {
    invariant @suspects.items() == before.suspects.items()[cleared.size..]

    decreases @suspects.size

    cleared.push(@suspects.remove(0).lateness)
  }

  cleared
}

// The oldest suspect is cleared once no spike has followed it, or to make room for another.
fn SpikeFilter.can_clear_suspect(self, now: Duration, settings: ValidSettings) -> Bool {
  oldest = @suspects.first() else return false
  now - oldest.arrived >= settings.spike_onset or @is_full(settings)
}

// However small the capacity, there's room for all the evenly made items that an onset can have.
// They arrive within `spike_onset`, and none is later than the maximum plus the threshold.
pub fn SpikeFilter.is_full(self, settings: ValidSettings) -> Bool {
  span = settings.spike_onset + settings.max_delay + settings.spike_threshold
  @suspects.size >= settings.capacity and settings.interval * @suspects.size >= span
}

// An outlier that arrived now would begin a spike.
pub spec fn SpikeFilter.may_begin_spike(self, now: Duration, settings: ValidSettings) -> Bool {
  @is_calm(now, settings) and not @is_in_spike(now, settings) and @recent_spikes < 2
}

// What one more item has done to the calm run, and to the count of spikes since the last one.
pub spec fn SpikeFilter.has_counted(
  self,
  before: SpikeFilter,
  is_outlier: Bool,
  arrived: Duration,
  settings: ValidSettings,
) -> Bool {
  if is_outlier {
    return @calm_items == 0
      and @recent_spikes == before.recent_spikes + Int(before.may_begin_spike(arrived, settings))
  }

  is_calm_run = @calm_items >= settings.spike_spacing / settings.interval
  @calm_items == before.calm_items + 1
    and @recent_spikes == if is_calm_run { 0 } else { before.recent_spikes }
}

// It knows of the same spikes and suspects, and none of those has got any later.
pub spec fn SpikeFilter.is_no_later_than(self, before: SpikeFilter) -> Bool {
  @began == before.began
    and @last_outlier == before.last_outlier
    and @calm_items == before.calm_items
    and @recent_spikes == before.recent_spikes
    and @suspects.size == before.suspects.size
    and every at, suspect in @suspects {
      suspect.arrived == before.suspects[at].arrived
        and suspect.lateness <= before.suspects[at].lateness
    }
}

// Each suspect is within the ceiling, in microseconds, or may be the onset of a spike since
// `start`.
pub spec fn SpikeFilter.is_under(self, ceiling: Int, start: Duration?) -> Bool {
  every suspect in @suspects {
    suspect.lateness.micros() <= ceiling or (start is some(time) and suspect.arrived >= time)
  }
}

// This lateness is a suspect's, which may be cleared by now.
spec fn SpikeFilter.may_clear(
  self,
  lateness: Duration,
  now: Duration,
  settings: ValidSettings,
) -> Bool {
  any suspect in @suspects {
    suspect.lateness == lateness
      and (now - suspect.arrived >= settings.spike_onset or @is_full(settings))
  }
}

// A spike has begun since `start`, and its onset has been set aside.
pub spec fn SpikeFilter.has_peaked(self, start: Duration) -> Bool {
  @began is some(time) and time >= start and @suspects.size == 0
}
