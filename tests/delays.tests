// Works out each item's delay from the times alone, and holds the buffer to it.

import playout { Buffer, Item, Settings }
import random

data Waiter { sequence: Int, created: Duration, fastest: Duration }

fn Waiter.delay(self, now: Duration) -> Duration { now - @created - @fastest }

type Model {
  buffer: Buffer<Int>,

  // The trip of each item that wasn't a duplicate, in order of arrival.
  trips: List<Duration> = [],

  // In sequence order.
  waiting: List<Waiter> = [],
  last_delay: Duration? = none,
}

// With no spikes and no fresh starts, which trips are recent depends only on how many there were.
fn Model.new(memory: Int, max_delay: Duration) -> Model {
  settings = Settings { memory, max_delay, spike_threshold: 1000h, spike_length: 1000h }
  Model { buffer: Buffer.new(Settings { ..settings, min_delay: 15ms, capacity: 12 }) }
}

// The fastest trip in the block of `memory` items that the next one joins, and in the block before.
fn Model.fastest_recent_trip(self) -> Duration? {
  memory = @buffer.settings().memory
  @trips[max(@trips.size / memory - 1, 0) * memory..].min()
}

fn Model.receive(edit self, sequence: Int, created: Duration, arrived: Duration) {
  receipt = @buffer.receive(Item { sequence, created, value: 0 }, arrived)
  expect @buffer.delay() == @last_delay
  if receipt is :duplicate { return }

  trip = arrived - created
  for edit waiter in @waiting { waiter.fastest = min(waiter.fastest, trip) }
  if receipt is :waiting {
    fastest = min(@fastest_recent_trip() else trip, trip)
    @waiting.push(Waiter { sequence, created, fastest })
    @waiting.sort_by(waiter => waiter.sequence)
  }

  @trips.push(trip)
}

fn Model.tick(edit self, now: Duration) {
  settings = @buffer.settings()
  action = @buffer.tick(now)
  var skipped: List<Int> = if action is :skip(items, _) {
    items.map(item => item.sequence)
  } else {
    []
  }

  while @waiting.first() is some(first) and first.delay(now) > settings.max_delay {
    expect skipped.first() == first.sequence
    _ = skipped.remove(0)
    _ = @waiting.remove(0)
  }

  // Only one more may be skipped, to shorten a delay that's too long.
  if not skipped.is_empty() {
    extra = @waiting.remove(0)
    expect skipped == [extra.sequence] and extra.delay(now) > @buffer.lasting_delay()
  }

  if action is :play(item) | :skip(_, some(item)) {
    played = @waiting.remove(0)
    expect item.sequence == played.sequence
    expect settings.min_delay <= played.delay(now) <= settings.max_delay
    expect @fastest_recent_trip() is some(trip) and now - item.created - trip <= settings.max_delay
    @last_delay = played.delay(now)
  } else if @waiting.first() is some(first) {
    expect first.delay(now) < max(@buffer.lasting_delay(), @last_delay else 0s)
  }

  expect @buffer.delay() == @last_delay
}

type Small = Int where 0 <= it <= 15
type Step = receive(Small, Small) | mark_pause(Small) | wait(Small) | tick

test "every delay counts from the right trip, for any calls" (steps: List<Step>) {
  var model = Model(each(1, 2, 500), each(90ms, 500ms)), now = 0s
  for step in steps {
    match step {
      :receive(sequence, trip) => model.receive(sequence, now - 11ms * trip, now)
      :mark_pause(after) => model.buffer.mark_pause(after)
      :wait(time) => now += 7ms * time
      :tick => {
        model.tick(now)
        now += 20ms
      }
    }
  }

  for tick in 0..40 { model.tick(now + 20ms * tick) }
}

test "every delay counts from the right trip, on a route that keeps changing" (seed: Int) {
  var rng = random.new(seed), model = Model(each(3, 500), 200ms)
  var arrivals = List<(Duration, Int)>(), route = 0s
  for sequence in 0..200 {
    if sequence == 0 or rng.chance(0.05) { route = 1ms * rng.below(400) }
    for _ in 0..if rng.chance(0.1) { rng.below(3) } else { 1 } {
      arrivals.push((20ms * sequence + route + 1ms * rng.below(50), sequence))
    }
  }

  var now = 0s
  for (arrived, sequence) in arrivals.sorted() {
    while now < arrived {
      model.tick(now)
      now += 20ms
    }

    model.receive(sequence, 20ms * sequence, arrived)
  }
}
