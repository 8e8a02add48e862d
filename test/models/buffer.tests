// Works out each item's delay and fate from the calls alone, and holds the buffer to them.

import playout { Buffer, Gap, Item, Receipt, Settings }
import random
import ../support/arrivals { Arrival }
import ../support/calls { Call }
import ../support/meter { Meter, Trip }
import ../support/player { Player }
import ../support/traffic

data Waiter { sequence: Int, created: Duration, fastest: Duration }

fn Waiter.delay(self, now: Duration) -> Duration { now - @created - @fastest }

fn Waiter.as_played(self, now: Duration) -> Played {
  Played { sequence: @sequence, created: @created, delay: @delay(now), fastest: @fastest }
}

data Played { sequence: Int, created: Duration, delay: Duration, fastest: Duration }

// What a tick does with the first item that's within the maximum delay.
type Pace = play | stretch | skip | cover

type Model {
  settings: Settings,
  buffer: Buffer<Int>,
  meter: Meter,

  // These are in sequence order.
  received: List<Int> = [],
  waiting: List<Waiter> = [],
  marks: List<Int> = [],
  handed_back: List<Int> = [],

  // The last item that a tick played or skipped, and the delay of the last that played.
  position: Int? = none,
  delay: Duration? = none,

  // The last that played since a restart, and the ticks that have been covered since.
  last: Played? = none,
  covered: Int = 0,

  // Each time until which the delay has been told to wait for a pause.
  promises: List<Duration> = [],

  // The marks that the very next item has followed, since the last promise of `patience`.
  empty_marks: List<Int> = [],
}

fn Model.new(settings: Settings) -> Model {
  Model { settings, buffer: Buffer.new(settings), meter: Meter { settings } }
}

fn Model.make(edit self, call: Call) {
  match call {
    :receive(item, arrived) => @receive(item.sequence, item.created, arrived)
    :mark_pause(after) => @mark_pause(after)
    :tick(now) => @tick(now)
    :restart => @restart()
  }
}

fn Model.receive(edit self, sequence: Int, created: Duration, arrived: Duration) {
  lasting_delay = @buffer.lasting_delay()
  receipt = @buffer.receive(Item { sequence, created, value: 0 }, arrived)
  expect @buffer.delay() == @delay

  is_duplicate = @waiting.any(waiter => waiter.sequence == sequence)
    or @received.last_items(@settings.capacity).has(sequence)
    or @handed_back.last_items(@settings.capacity).has(sequence)
  expect (receipt is :duplicate) == is_duplicate
  if is_duplicate { return }

  trip = @meter.measure(created, arrived, lasting_delay)
  expect @buffer.is_in_spike(arrived) == trip.is_in_spike
  expect receipt == @receipt(sequence, created, trip)

  @received.push_unique(sequence)
  @received.sort()
  for edit waiter in @waiting { waiter.fastest = min(waiter.fastest, trip.length) }
  if receipt is :waiting {
    fastest = trip.length - trip.lateness
    @waiting.push(Waiter { sequence, created, fastest })
    @waiting.sort_by(waiter => waiter.sequence)
  }
}

fn Model.receipt(self, sequence: Int, created: Duration, trip: Trip) -> Receipt {
  if trip.lateness > @settings.max_delay { return :late }
  if @position is some(position) and sequence <= position { return :late }
  if @handed_back.count(other => other >= sequence) > @settings.capacity { return :late }
  if @has_lost_turn(sequence, created, trip) { return :late }
  if @waiting.size < @settings.capacity { :waiting } else { :skipped }
}

fn Model.has_lost_turn(self, sequence: Int, created: Duration, trip: Trip) -> Bool {
  last = @last else return false
  place = sequence - last.sequence
  is_forgiven = trip.is_outlier
    or trip.lateness <= trip.lasting_delay
    or trip.lateness <= last.delay
    or @has_pause(last, sequence, created)
    or @waiting.any(waiter => waiter.sequence < sequence)
    or (place > 1 and @settings.interval * place > @settings.spike_threshold)
  place <= @covered and not is_forgiven
}

// Whether an item's creation time leaves a whole interval spare.
fn Model.shows_pause(self, from: Played, sequence: Int, created: Duration) -> Bool {
  spare = created - from.created - @settings.interval * (sequence - from.sequence)
  spare >= @settings.interval
}

fn Model.has_pause(self, from: Played, sequence: Int, created: Duration) -> Bool {
  @shows_pause(from, sequence, created) or @has_mark_before(sequence)
}

fn Model.has_mark_before(self, sequence: Int) -> Bool { @marks.any(after => after < sequence) }

fn Model.mark_pause(edit self, after: Int) {
  @buffer.mark_pause(after)
  if @last is some(last) and after < last.sequence { return }
  @marks.push_unique(after)
  @marks.sort()
  @marks.truncate(@settings.capacity)
}

fn Model.tick(edit self, now: Duration) {
  action = @buffer.tick(now)
  @meter.watch(action)
  var skipped: List<Int> = if action is :skip(items, _) {
    items.map(item => item.sequence)
  } else {
    []
  }

  while @waiting.first() is some(first) and first.delay(now) > @settings.max_delay {
    expect skipped.first() == first.sequence
    _ = skipped.remove(0)
    _ = @release()
  }

  pace = @pace(now)
  expect (action is :stretch) == (pace is :stretch) and skipped.is_empty() == (pace is not :skip)
  expect (action is :play(_) | :skip(_, some(_))) == (pace is :play | :skip)
  if action is :cover(gap) { expect gap == @gap() }
  if pace is :stretch | :skip { @promises.push(now + @settings.correction_spacing) }

  // Only one more may be skipped, to shorten a delay that's too long.
  if not skipped.is_empty() {
    extra = @release()
    expect skipped == [extra.sequence] and extra.delay(now) > @buffer.lasting_delay()
  }

  if action is :play(item) | :skip(_, some(item)) {
    @note_played(item, skipped.size, now)
  } else {
    if action is not :stretch { @covered += 1 }
    if @waiting.first() is some(first) {
      expect first.delay(now) < max(@buffer.lasting_delay(), @last?.delay else 0s)
    }
  }

  expect @buffer.delay() == @delay
}

fn Model.restart(edit self) {
  skipped = @waiting.map(waiter => waiter.sequence)
  expect @buffer.restart().map(item => item.sequence) == skipped
  expect @buffer.delay() == @delay
  self = Model {
    ..Model(@settings),
    buffer: @buffer,
    received: @received,
    handed_back: (@handed_back + skipped).sorted(),
    position: @position,
    delay: @delay,
  }
}

fn Model.pace(self, now: Duration) -> Pace {
  first = @waiting.first() else return :cover
  delay = first.delay(now)
  flows = @covered == 0 and @last is some(last) and @follows(last, first)
  if not flows {
    return if delay >= @reachable(@delay_after_gap(first, now)) { :play } else { :cover }
  }

  if delay < @wanted() and @has_mark_before(first.sequence) { return :cover }
  if delay < @settings.min_delay { return :stretch }
  if @is_patient(now) { return :play }
  if delay < @wanted() { return :stretch }
  if delay < @too_long() or @meter.is_in_spike(now) { return :play }
  second = @waiting.get(1) else return :play
  helps = @follows(first.as_played(now), second) and @wanted() <= second.delay(now) < delay
  if helps { :skip } else { :play }
}

fn Model.delay_after_gap(self, next: Waiter, now: Duration) -> Duration {
  lasting_delay = @buffer.lasting_delay()
  last = @last else return lasting_delay
  var rise = max(next.fastest - last.fastest, 0s)
  if rise > last.delay and rise + @settings.interval > @settings.max_delay { rise = 0s }
  if @has_pause(last, next.sequence, next.created) {
    length = next.created - last.created - @settings.interval
    return max(last.delay - rise - max(length / 2, @settings.interval), lasting_delay)
  }

  can_wait = @is_patient(now) and last.delay - rise + @settings.interval >= lasting_delay
  if can_wait { last.delay - rise - @settings.interval / 2 } else { lasting_delay }
}

// A pause begins once each missing item before it has had a tick.
fn Model.gap(self) -> Gap {
  last = @last else return :pause
  reached = last.sequence + @covered + 1
  is_shown = @waiting.first() is some(next)
    and next.sequence <= reached
    and @has_pause(last, next.sequence, next.created)
  if is_shown or @has_mark_before(reached) { :pause } else { :missing }
}

fn Model.follows(self, from: Played, next: Waiter) -> Bool {
  next.sequence == from.sequence + 1 and not @shows_pause(from, next.sequence, next.created)
}

fn Model.is_patient(self, now: Duration) -> Bool { @promises.any(until => now < until) }

fn Model.reachable(self, delay: Duration) -> Duration {
  max(min(delay, @settings.max_delay - @settings.interval), @settings.min_delay)
}

fn Model.wanted(self) -> Duration { @reachable(@buffer.lasting_delay()) }

fn Model.too_long(self) -> Duration { @wanted() + @settings.interval * 3 / 2 }

fn Model.note_played(edit self, item: Item<Int>, skips: Int, now: Duration) {
  played = @release()
  expect item.sequence == played.sequence
  expect @settings.min_delay <= played.delay(now) <= @settings.max_delay
  expect @meter.fastest_recent_trip() is some(trip)
    and now - item.created - trip <= @settings.max_delay

  follows_pause = if @last is some(last) {
    passed = @marks.filter(after => after < item.sequence)
    if item.sequence == last.sequence + 1 + skips { @empty_marks += passed }
    has_length = item.created - last.created >= @settings.interval * 2
    @shows_pause(last, item.sequence, item.created)
      or (has_length and not passed.is_empty() and @empty_marks.is_empty())
  } else {
    true
  }

  if follows_pause or @wanted() <= played.delay(now) < @too_long() {
    @promises.push(now + @settings.patience)
    @empty_marks.clear()
  }

  @last = played.as_played(now)
  @delay = played.delay(now)
  @covered = 0
  @marks.retain(after => after >= item.sequence)
}

fn Model.release(edit self) -> Waiter {
  first = @waiting.remove(0)
  @position = first.sequence
  first
}

// With no spikes and no fresh starts, which trips are recent depends only on how many there were.
fn without_spikes(memory: Int, max_delay: Duration) -> Settings {
  settings = Settings { memory, max_delay, spike_threshold: 1000h, spike_length: 1000h }
  Settings { ..settings, min_delay: 15ms, capacity: 12 }
}

type Small = Int where 0 <= it <= 15
type Step = receive(Small, Small) | mark_pause(Small) | wait(Small) | tick | restart

test "the buffer agrees with the model, for any calls" (steps: List<Step>) {
  var model = Model(without_spikes(each(2, 3, 500), each(90ms, 500ms))), now = 0s
  restarts = each(false, true)
  for step in steps {
    match step {
      :receive(sequence, trip) => model.receive(sequence, now - 11ms * trip, now)
      :mark_pause(after) => model.mark_pause(after)
      :wait(time) => now += 7ms * time
      :restart => if restarts { model.restart() }
      :tick => {
        model.tick(now)
        now += 20ms
      }
    }
  }

  for tick in 0..40 { model.tick(now + 20ms * tick) }
}

test "the buffer agrees with the model, on a route that keeps changing" (seed: Int) {
  var rng = random.new(seed), model = Model(without_spikes(each(3, 500), 200ms))
  var arrivals = List<Arrival>(), route = 0s
  for sequence in 0..200 {
    if sequence == 0 or rng.chance(0.05) { route = 1ms * rng.below(400) }
    for _ in 0..if rng.chance(0.1) { rng.below(3) } else { 1 } {
      created = 20ms * sequence
      arrivals.push(Arrival { sequence, created, arrived: created + route + 1ms * rng.below(50) })
    }
  }

  var player = Player(arrivals)
  while not player.pending.is_empty() { model.make(player.next_call()) }
}

test "the buffer agrees with the model, through spikes and fresh starts" (seed: Int) {
  var rng = random.new(seed)
  settings = traffic.draw_settings(edit rng)
  var model = Model(settings)
  var calls = traffic.draw_calls(edit rng, settings)
  if each(false, true) { calls = traffic.with_silences(edit rng, settings, calls) }
  for call in traffic.with_restarts(edit rng, calls, each(false, true)) { model.make(call) }
}
