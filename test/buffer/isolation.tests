// One spike in a stream that has jitter before it and after it.

import playout { Buffer, Item, Settings }
import random { Rng }
import ../support/traffic

// Two buffers whose items arrive together, and differ only in how late they are in the spike.
type Twins {
  tall: Buffer<Int>,
  mild: Buffer<Int>,
  sequence: Int = 0,
  now: Duration = 0s,

  // The lateness that a long silence hides, until a faster trip comes.
  unseen: Duration = 0s,
}

fn Twins.receive(edit self, tall_trip: Duration, mild_trip: Duration) {
  @tall.receive(Item { sequence: @sequence, created: @now - tall_trip, value: 0 }, @now)
  @mild.receive(Item { sequence: @sequence, created: @now - mild_trip, value: 0 }, @now)
  _ = @tall.tick(@now)
  _ = @mild.tick(@now)
  @sequence += 1
  @unseen = min(@unseen, mild_trip)
  @now += @tall.settings().interval
  expect @tall.lasting_delay() == @mild.lasting_delay()
}

// Every third item takes no time, so that a trip's length is its lateness. None is a second spike.
fn Twins.jitter(self, edit rng: Rng, most: Duration) -> Duration {
  limit = min(most, @tall.lasting_delay() + @tall.settings().spike_threshold)
  if @sequence % 3 == 0 { 0s } else { 1us * rng.below(limit.micros() + 1) }
}

// Sends items with jitter, and holds the lasting delay to the ceiling, which is on a step.
fn Twins.flow(edit self, edit rng: Rng, count: Int, ceiling: Duration) {
  for _ in 0..count {
    trip = @jitter(edit rng, ceiling)
    @receive(trip, trip)
    expect @tall.lasting_delay() <= ceiling
  }
}

// Items that climb toward the threshold within the onset, and then the spike itself.
fn Twins.spike(edit self, edit rng: Rng) {
  settings = @tall.settings()
  last_in_onset = (settings.spike_onset - 1us) / settings.interval
  for _ in 0..rng.below(last_in_onset + 1) {
    trip = @jitter(edit rng, settings.max_delay + settings.spike_threshold)
    @receive(trip, trip)
  }

  before = @tall.lasting_delay()
  peak = @unseen + before + settings.spike_threshold + 1us
  height = traffic.pick(edit rng, [settings.interval, settings.max_delay * 2, 1h]).micros()
  @receive(peak + 1us * rng.below(height), peak)
  expect @tall.lasting_delay() == before
  for _ in 0..settings.spike_length / settings.interval {
    expect @tall.is_in_spike(@now)
    @receive(1us * rng.below(height), 0s)
    expect @tall.lasting_delay() == before
  }
}

test "amid jitter, an isolated spike's height and shape make no difference to the lasting delay" (
  seed: Int,
) {
  var rng = random.new(seed)
  drawn = traffic.draw_settings(edit rng)
  ceiling = min(drawn.min_delay + drawn.resolution * rng.below(12), drawn.max_delay)

  // A shorter `memory` could miss the items that take no time, and move the baseline.
  settings = Settings {
    ..drawn,
    initial_lateness: min(drawn.initial_lateness, ceiling),
    memory: max(drawn.memory, 10),
  }

  var twins = Twins { tall: Buffer.new(settings), mild: Buffer.new(settings) }
  twins.flow(edit rng, 1 + rng.below(60), ceiling)

  // The second spike comes as soon as it can and still be isolated, after items or just a pause.
  spacing = settings.spike_spacing / settings.interval
  twins.spike(edit rng)
  if each(true, false) {
    twins.flow(edit rng, spacing, ceiling)
  } else {
    twins.now += settings.spike_spacing
    silence = settings.interval + settings.spike_spacing
    if silence > 1s { twins.unseen = silence / 10_000 }
  }

  twins.spike(edit rng)
  twins.flow(edit rng, spacing + 40, ceiling)
}
