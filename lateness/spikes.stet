// Keeps isolated spikes out of the histogram.
//
// An outlier is an item that's later than the lasting delay by more than the spike threshold. One
// that comes in a calm time begins a spike, and everything around it is set aside. That's only
// learned from if another outlier shows that the spike wasn't brief, or wasn't isolated.

import ../config { ValidSettings }

pub data Sample { lateness: Duration, arrived: Duration }

pub type SpikeFilter {
  // Recent items that were later than the lasting delay. They may yet prove to be a spike's onset.
  pub readonly suspects: Deque<Sample> = Deque(),
  pub readonly last_outlier: Duration? = none,

  // When the last spike began, and the lateness of its items.
  pub readonly began: Duration? = none,
  set_aside: List<Duration> = [],
}

pub fn SpikeFilter.new() -> SpikeFilter { SpikeFilter {} }

pub fn is_outlier(lateness: Duration, lasting_delay: Duration, settings: ValidSettings) -> Bool {
  lateness - lasting_delay > settings.spike_threshold
}

pub fn SpikeFilter.is_in_spike(self, now: Duration, settings: ValidSettings) -> Bool {
  @began is some(time) and now - time <= settings.spike_length
}

pub fn SpikeFilter.is_calm(self, now: Duration, settings: ValidSettings) -> Bool {
  if @last_outlier is some(time) { now - time > settings.spike_spacing } else { true }
}

// Takes in an item, and returns each lateness that the histogram should now learn.
pub fn SpikeFilter.sift(
  edit self,
  sample: Sample,
  lasting_delay: Duration,
  settings: ValidSettings,
) -> List<Duration> {
  was_calm = @is_calm(sample.arrived, settings)
  is_far_out = is_outlier(sample.lateness, lasting_delay, settings)
  if is_far_out { @last_outlier = sample.arrived }

  if @is_in_spike(sample.arrived, settings) {
    if @set_aside.size < settings.capacity { @set_aside.push(sample.lateness) }
    return []
  }

  if is_far_out and was_calm {
    @begin_spike(sample)
    return []
  }

  var lessons = @clear_suspects(sample.arrived, settings)
  if is_far_out { lessons += replace(edit @set_aside, []) }
  if sample.lateness > lasting_delay and settings.spike_onset > 0s {
    @suspects.push_back(sample)
  } else {
    lessons.push(sample.lateness)
  }

  lessons
}

fn SpikeFilter.begin_spike(edit self, outlier: Sample) {
  @began = outlier.arrived
  @set_aside = @suspects.map(suspect => suspect.lateness) + [outlier.lateness]
  @suspects.clear()
}

// Lets go of the suspects that no spike has followed, and makes room for one more.
fn SpikeFilter.clear_suspects(edit self, now: Duration, settings: ValidSettings) -> List<Duration> {
  var cleared = List<Duration>()
  while @suspects.first() is some(oldest) {
    decreases @suspects.size

    if now - oldest.arrived < settings.spike_onset and @suspects.size < settings.capacity { break }
    cleared.push(oldest.lateness)
    @suspects.pop_front()
  }

  cleared
}
