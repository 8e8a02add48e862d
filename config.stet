// What a user can choose, and which choices make sense together.

// These two limits keep the histogram's weights within 64 bits, and its size within a megabyte.
pub const max_memory = 100_000
pub const max_steps = 100_000

// The defaults suit a voice call.
pub data Settings {
  // The time between two items as they're made, and between two ticks.
  interval: Duration = 20ms,

  // No item plays with a delay outside these bounds.
  min_delay: Duration = 0ms,
  max_delay: Duration = 500ms,

  // The lateness to expect until enough items have arrived to measure it.
  initial_lateness: Duration = 60ms,

  // The share of items that may arrive too late to play, to the nearest millionth.
  target_loss: F64 = 0.02,

  // The lasting delay goes up from `min_delay` in steps of this size.
  resolution: Duration = 5ms,

  // An item's weight in the histogram fades to about a third after this many more have arrived.
  // It's from 2 to 100,000.
  memory: Int = 500,

  // An outlier is an item that's later than the lasting delay by more than `spike_threshold`. A
  // spike begins with one, and takes in what arrives from `spike_onset` before it to `spike_length`
  // after it. It's isolated if no other outlier arrives within `spike_spacing` of its own. After
  // two spikes, a third needs a calm run first, of as many items as are made in `spike_spacing`.
  spike_threshold: Duration = 60ms,
  spike_onset: Duration = 200ms,
  spike_length: Duration = 1s,
  spike_spacing: Duration = 10s,

  // How long a delay that's too short or too long waits for a pause. After that, a tick stretches
  // or skips, and then at most one more does in each `correction_spacing`.
  patience: Duration = 2s,
  correction_spacing: Duration = 200ms,

  // The most items that may wait. It also bounds each list that the buffer remembers, except
  // that there's always room for a spike's onset.
  capacity: Int = 1000,
}

pub table InvalidSettings | message: Str {
  interval                | "interval must be above zero"
  bounds                  | "min_delay must be from zero to one interval below max_delay"
  initial_lateness        | "initial_lateness can't be negative"
  target_loss             | "target_loss must be at least 0 and below 1"
  resolution              | "resolution must be above zero, and at least max_delay / 100,000"
  memory                  | "memory must be from 2 to 100,000 items"
  spike                   | "the spike settings can't be negative"
  spike_spacing           | "spike_spacing must be longer than interval"
  patience                | "patience can't be negative"
  correction_spacing      | "correction_spacing can't be negative"
  capacity                | "capacity must be at least 1"
}

InvalidSettings is Shown {
  fn text(self) -> Text { @message }
}

pub type ValidSettings = Settings where it.problem() is none

pub fn validate(settings: Settings) -> ValidSettings fails InvalidSettings {
  claim if succeeds { identical(result, settings) }

  if settings.problem() is some(problem) { fail problem }
  settings
}

fn Settings.problem(self) -> InvalidSettings? {
  if @interval <= 0s { return :interval }

  // With less than an interval between the bounds, every tick could fall outside them.
  if @min_delay < 0s or @max_delay - @min_delay < @interval { return :bounds }
  if @initial_lateness < 0s { return :initial_lateness }
  if not (0.0 <= @target_loss < 1.0) { return :target_loss }
  if @resolution <= 0s or @max_delay / @resolution > max_steps { return :resolution }

  // With a memory of 1, each item's trip would become the baseline, and no jitter would be learned.
  if not (2 <= @memory <= max_memory) { return :memory }
  if @spike_threshold < 0s or @spike_onset < 0s or @spike_length < 0s { return :spike }

  // Otherwise each item of a lasting rise would pass for an isolated spike.
  if @spike_spacing <= @interval { return :spike_spacing }
  if @patience < 0s { return :patience }
  if @correction_spacing < 0s { return :correction_spacing }
  if @capacity < 1 { return :capacity }
  none
}
