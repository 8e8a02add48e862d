// Works out each item's delay and fate from the calls alone, and holds the buffer to them.

import playout { Buffer, Item, Receipt, Settings }
import random
import ./meter { Meter, Trip }
import ./traffic

data Waiter { sequence: Int, created: Duration, fastest: Duration }

fn Waiter.delay(self, now: Duration) -> Duration { now - @created - @fastest }

data Played { sequence: Int, created: Duration, delay: Duration }

type Model {
  settings: Settings,
  buffer: Buffer<Int>,
  meter: Meter,

  // These are in sequence order.
  received: List<Int> = [],
  waiting: List<Waiter> = [],
  marks: List<Int> = [],

  // The last item that a tick played or skipped.
  position: Int? = none,

  // The last that played, and the ticks that have been covered since.
  last: Played? = none,
  covered: Int = 0,
}

fn Model.new(settings: Settings) -> Model {
  Model { settings, buffer: Buffer.new(settings), meter: Meter { settings } }
}

fn Model.receive(edit self, sequence: Int, created: Duration, arrived: Duration) {
  lasting_delay = @buffer.lasting_delay()
  receipt = @buffer.receive(Item { sequence, created, value: 0 }, arrived)
  expect @buffer.delay() == @last?.delay

  is_duplicate = @waiting.any(waiter => waiter.sequence == sequence)
    or @received.last_items(@settings.capacity).has(sequence)
  expect (receipt is :duplicate) == is_duplicate
  if is_duplicate { return }

  trip = @meter.measure(created, arrived, lasting_delay)
  expect @buffer.is_in_spike(arrived) == trip.is_in_spike
  expect receipt == @receipt(sequence, created, trip)

  @received.push_unique(sequence)
  @received.sort()
  for edit waiter in @waiting { waiter.fastest = min(waiter.fastest, trip.length) }
  if receipt is :waiting {
    @waiting.push(Waiter { sequence, created, fastest: trip.length - trip.lateness })
    @waiting.sort_by(waiter => waiter.sequence)
  }
}

fn Model.receipt(self, sequence: Int, created: Duration, trip: Trip) -> Receipt {
  if trip.lateness > @settings.max_delay { return :late }
  if @position is some(position) and sequence <= position { return :late }
  if @has_lost_turn(sequence, created, trip) { return :late }
  if @waiting.size < @settings.capacity { :waiting } else { :skipped }
}

fn Model.has_lost_turn(self, sequence: Int, created: Duration, trip: Trip) -> Bool {
  last = @last else return false
  place = sequence - last.sequence
  is_forgiven = trip.is_outlier
    or trip.lateness <= last.delay
    or @has_pause(last, sequence, created)
    or @waiting.any(waiter => waiter.sequence < sequence)
    or (place > 1 and @settings.interval * place > @settings.spike_threshold)
  place <= @covered and not is_forgiven
}

// Whether a pause is marked before an item, or its creation time leaves a whole interval spare.
fn Model.has_pause(self, from: Played, sequence: Int, created: Duration) -> Bool {
  spare = created - from.created - @settings.interval * (sequence - from.sequence)
  spare >= @settings.interval or @marks.any(after => after < sequence)
}

fn Model.mark_pause(edit self, after: Int) {
  @buffer.mark_pause(after)
  if @last is some(last) and after < last.sequence { return }
  @marks.push_unique(after)
  @marks.sort()
  @marks.truncate(@settings.capacity)
}

fn Model.tick(edit self, now: Duration) {
  action = @buffer.tick(now)
  var skipped: List<Int> = if action is :skip(items, _) {
    items.map(item => item.sequence)
  } else {
    []
  }

  while @waiting.first() is some(first) and first.delay(now) > @settings.max_delay {
    expect skipped.first() == first.sequence
    _ = skipped.remove(0)
    _ = @release()
  }

  // Only one more may be skipped, to shorten a delay that's too long.
  if not skipped.is_empty() {
    extra = @release()
    expect skipped == [extra.sequence] and extra.delay(now) > @buffer.lasting_delay()
  }

  if action is :play(item) | :skip(_, some(item)) {
    @note_played(item, now)
  } else {
    if action is not :stretch { @covered += 1 }
    if @waiting.first() is some(first) {
      expect first.delay(now) < max(@buffer.lasting_delay(), @last?.delay else 0s)
    }
  }

  expect @buffer.delay() == @last?.delay
}

fn Model.note_played(edit self, item: Item<Int>, now: Duration) {
  played = @release()
  expect item.sequence == played.sequence
  expect @settings.min_delay <= played.delay(now) <= @settings.max_delay
  expect @meter.fastest_recent_trip() is some(trip)
    and now - item.created - trip <= @settings.max_delay
  @last = Played { sequence: item.sequence, created: item.created, delay: played.delay(now) }
  @covered = 0
  @marks.retain(after => after >= item.sequence)
}

fn Model.release(edit self) -> Waiter {
  first = @waiting.remove(0)
  @position = first.sequence
  first
}

// With no spikes and no fresh starts, which trips are recent depends only on how many there were.
fn without_spikes(memory: Int, max_delay: Duration) -> Settings {
  settings = Settings { memory, max_delay, spike_threshold: 1000h, spike_length: 1000h }
  Settings { ..settings, min_delay: 15ms, capacity: 12 }
}

type Small = Int where 0 <= it <= 15
type Step = receive(Small, Small) | mark_pause(Small) | wait(Small) | tick

test "every delay and receipt is right, for any calls" (steps: List<Step>) {
  var model = Model(without_spikes(each(1, 2, 500), each(90ms, 500ms))), now = 0s
  for step in steps {
    match step {
      :receive(sequence, trip) => model.receive(sequence, now - 11ms * trip, now)
      :mark_pause(after) => model.mark_pause(after)
      :wait(time) => now += 7ms * time
      :tick => {
        model.tick(now)
        now += 20ms
      }
    }
  }

  for tick in 0..40 { model.tick(now + 20ms * tick) }
}

test "every delay and receipt is right, on a route that keeps changing" (seed: Int) {
  var rng = random.new(seed), model = Model(without_spikes(each(3, 500), 200ms))
  var arrivals = List<(Duration, Int)>(), route = 0s
  for sequence in 0..200 {
    if sequence == 0 or rng.chance(0.05) { route = 1ms * rng.below(400) }
    for _ in 0..if rng.chance(0.1) { rng.below(3) } else { 1 } {
      arrivals.push((20ms * sequence + route + 1ms * rng.below(50), sequence))
    }
  }

  var now = 0s
  for (arrived, sequence) in arrivals.sorted() {
    while now < arrived {
      model.tick(now)
      now += 20ms
    }

    model.receive(sequence, 20ms * sequence, arrived)
  }
}

test "every delay and receipt is right, through spikes and fresh starts" (seed: Int) {
  var rng = random.new(seed)
  settings = traffic.draw_settings(edit rng)
  var model = Model(settings)
  for call in traffic.draw_calls(edit rng, settings) {
    match call {
      :receive(item, arrived) => model.receive(item.sequence, item.created, arrived)
      :mark_pause(after) => model.mark_pause(after)
      :tick(now) => model.tick(now)
    }
  }
}
