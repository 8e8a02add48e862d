// Works out each item's delay from the times alone, and holds the buffer to it.

import playout { Buffer, Item, Settings }
import random
import ./meter { Meter }
import ./traffic

data Waiter { sequence: Int, created: Duration, fastest: Duration }

fn Waiter.delay(self, now: Duration) -> Duration { now - @created - @fastest }

type Model {
  buffer: Buffer<Int>,
  meter: Meter,

  // In sequence order.
  waiting: List<Waiter> = [],
  last_delay: Duration? = none,
}

fn Model.new(settings: Settings) -> Model {
  Model { buffer: Buffer.new(settings), meter: Meter { settings } }
}

// With no spikes and no fresh starts, which trips are recent depends only on how many there were.
fn without_spikes(memory: Int, max_delay: Duration) -> Settings {
  settings = Settings { memory, max_delay, spike_threshold: 1000h, spike_length: 1000h }
  Settings { ..settings, min_delay: 15ms, capacity: 12 }
}

fn Model.receive(edit self, sequence: Int, created: Duration, arrived: Duration) {
  lasting_delay = @buffer.lasting_delay()
  receipt = @buffer.receive(Item { sequence, created, value: 0 }, arrived)
  expect @buffer.delay() == @last_delay
  if receipt is :duplicate { return }

  trip = @meter.measure(created, arrived, lasting_delay)
  expect @buffer.is_in_spike(arrived) == trip.is_in_spike
  for edit waiter in @waiting { waiter.fastest = min(waiter.fastest, trip.length) }
  if receipt is :waiting {
    @waiting.push(Waiter { sequence, created, fastest: trip.length - trip.lateness })
    @waiting.sort_by(waiter => waiter.sequence)
  }
}

fn Model.tick(edit self, now: Duration) {
  settings = @buffer.settings()
  action = @buffer.tick(now)
  var skipped: List<Int> = if action is :skip(items, _) {
    items.map(item => item.sequence)
  } else {
    []
  }

  while @waiting.first() is some(first) and first.delay(now) > settings.max_delay {
    expect skipped.first() == first.sequence
    _ = skipped.remove(0)
    _ = @waiting.remove(0)
  }

  // Only one more may be skipped, to shorten a delay that's too long.
  if not skipped.is_empty() {
    extra = @waiting.remove(0)
    expect skipped == [extra.sequence] and extra.delay(now) > @buffer.lasting_delay()
  }

  if action is :play(item) | :skip(_, some(item)) {
    played = @waiting.remove(0)
    expect item.sequence == played.sequence
    expect settings.min_delay <= played.delay(now) <= settings.max_delay
    expect @meter.fastest_recent_trip() is some(trip)
      and now - item.created - trip <= settings.max_delay
    @last_delay = played.delay(now)
  } else if @waiting.first() is some(first) {
    expect first.delay(now) < max(@buffer.lasting_delay(), @last_delay else 0s)
  }

  expect @buffer.delay() == @last_delay
}

type Small = Int where 0 <= it <= 15
type Step = receive(Small, Small) | mark_pause(Small) | wait(Small) | tick

test "every delay counts from the right trip, for any calls" (steps: List<Step>) {
  var model = Model(without_spikes(each(1, 2, 500), each(90ms, 500ms))), now = 0s
  for step in steps {
    match step {
      :receive(sequence, trip) => model.receive(sequence, now - 11ms * trip, now)
      :mark_pause(after) => model.buffer.mark_pause(after)
      :wait(time) => now += 7ms * time
      :tick => {
        model.tick(now)
        now += 20ms
      }
    }
  }

  for tick in 0..40 { model.tick(now + 20ms * tick) }
}

test "every delay counts from the right trip, on a route that keeps changing" (seed: Int) {
  var rng = random.new(seed), model = Model(without_spikes(each(3, 500), 200ms))
  var arrivals = List<(Duration, Int)>(), route = 0s
  for sequence in 0..200 {
    if sequence == 0 or rng.chance(0.05) { route = 1ms * rng.below(400) }
    for _ in 0..if rng.chance(0.1) { rng.below(3) } else { 1 } {
      arrivals.push((20ms * sequence + route + 1ms * rng.below(50), sequence))
    }
  }

  var now = 0s
  for (arrived, sequence) in arrivals.sorted() {
    while now < arrived {
      model.tick(now)
      now += 20ms
    }

    model.receive(sequence, 20ms * sequence, arrived)
  }
}

test "every delay counts from the right trip, through spikes and fresh starts" (seed: Int) {
  var rng = random.new(seed)
  settings = traffic.draw_settings(edit rng)
  var model = Model(settings)
  for call in traffic.draw_calls(edit rng, settings) {
    match call {
      :receive(item, arrived) => model.receive(item.sequence, item.created, arrived)
      :mark_pause(after) => model.buffer.mark_pause(after)
      :tick(now) => model.tick(now)
    }
  }
}
