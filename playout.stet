// Holds unevenly arriving items just long enough for them to play at a steady pace.
//
// It reads no clock. Each time is a Duration since some fixed start: the sender's for when an item
// was created, and the receiver's for arrivals and ticks. The two clocks needn't agree, but the
// receiver's mustn't go backward.

pub module

must only panic explicitly

part claims/buffer

import ./config
import ./lateness/estimator { Estimator }
import ./lateness/loss
import ./lateness/reading { Reading }
import ./lateness/spikes { SpikeFilter }
import ./pacing { Outlook, Pacer, Timing }
import ./tally
import ./waiting { Held, Queue }

pub type Settings = config.Settings
pub type ValidSettings = config.ValidSettings
pub type InvalidSettings = config.InvalidSettings
pub type Item<T: Owned> = waiting.Item<T>
pub type Receipt = tally.Receipt
pub type Counts = tally.Counts
pub type Gap = pacing.Gap

// What to do for the length of one tick.
pub type Action<T: Owned> =
  | play(Item<T>)
  // Make the last item last one more tick. Nothing is lost, and the delay grows.
  | stretch
  // Leave out the listed items, and play the one after them, or cover the tick if there's none.
  | skip(List<Item<T>>, Item<T>?)
  // There's nothing to play. Rest for a `:pause`, and conceal an item that's `:missing`.
  | cover(Gap)

// One stream's items, whose values are of type T.
pub type Buffer<T: Owned> {
  // These run on across restarts.
  queue: Queue<T>,
  last_delay: Duration? = none,

  // These begin again at each one.
  internal readonly estimator: Estimator,
  pacer: Pacer,

  // Whether a tick has only skipped items that were over the maximum delay, with none played since.
  internal readonly is_expiring: Bool = false,
}
  claim @queue.fastest_trip <= @estimator.fastest_trip()
  claim @queue.capacity == @estimator.settings.capacity
  claim if @pacer.last_played is some(last) {
    not waiting.is_after(last.sequence, @queue.position) and @last_delay == last.delay
  }

  claim if @last_delay is some(delay) {
    @estimator.settings.min_delay <= delay <= @estimator.settings.max_delay
  }

pub fn Buffer.new(settings: Settings = Settings {}) -> Buffer<T> fails InvalidSettings {
  claim if succeeds {
    identical(result.settings(), settings) and result.counts() == Counts {}
  }

  claim if succeeds {
    result.position() is none
      and result.delay() is none
      and not result.is_expiring
      and identical(result.estimator.filter, SpikeFilter())
      and every time: Duration { not result.is_patient(time) }
  }

  Buffer.empty(config.validate(settings))
}

internal fn Buffer.empty(settings: ValidSettings) -> Buffer<T> {
  Buffer { estimator: Estimator(settings), queue: Queue.new(settings.capacity), pacer: Pacer() }
}

// Takes in an item, and says how it was counted. It's only skipped here if the buffer is full.
pub fn Buffer.receive(edit self, take item: Item<T>, arrived: Duration) -> ignorable Receipt {
  spec was_expiring = old @is_expiring

  claim tally.is_counted(result, (old self).counts(), @counts())
  claim @position() == (old self).position() and identical(@settings(), (old self).settings())
  claim result == (old self).receipt_for(old item.sequence, old item.created, arrived)

  // An item isn't lost if it's in order, and no later than the last one was allowed to be.
  claim if result is :late and waiting.is_after(old item.sequence, @position()) {
    (old self).lateness(old item.created, arrived) > (@delay() else @settings().max_delay)
  }

  // Nor is one that the lasting delay allowed for, however the ticks have fallen.
  claim if result is :late and waiting.is_after(old item.sequence, @position()) {
    (old self).lateness(old item.created, arrived) > (old self).lasting_delay()
  }

  claim if result is :duplicate {
    identical(@estimator, old @estimator)
  } else {
    @estimator.has_measured(old @estimator, old item.created, arrived, was_expiring)
      and @estimator.has_sifted(old @estimator, old item.created, arrived, was_expiring)
  }

  claim every other: Int {
    if @has_seen(other) { other == old item.sequence or (old self).has_seen(other) }
  }

  // An item's delay counts from the fastest recent trip, and the last one played keeps its own.
  claim if result is :waiting {
    @earliest(old item.sequence) == min(
      arrived,
      old item.created
        + (old @estimator).fastest_trip_with(old item.created, arrived, was_expiring),
    )
  }

  claim @delay() == (old self).delay() and identical(@pacer, old @pacer)

  // A faster trip counts for every item that's waiting, unless it's a duplicate's.
  spec trip = arrived - old item.created
  claim every entry in (old self).queue.items.entries() {
    (old self).earliest(entry.key) is some(was)
      and @earliest(entry.key)
        == if result is :duplicate { was } else { min(was, entry.value.item.created + trip) }
  }

  // Only the first copy says how long the item took.
  if @queue.has_seen(item.sequence) {
    @queue.count_duplicate()
    return :duplicate
  }

  reading = @estimator.observe(item.created, arrived, @is_expiring)
  @queue.set_fastest_trip(reading.fastest_trip)
  prove reading.lateness == (old self).lateness(item.created, arrived)
  prove not @queue.has_seen(item.sequence)
  prove @queue.has_before(item.sequence) == (old @queue).has_before(item.sequence)
  if @is_late(item, reading) {
    @queue.count_late(item.sequence)
    return :late
  }

  earliest = min(arrived, item.created + reading.fastest_trip)
  @queue.add(item, earliest)
}

// Says that the sender pauses after this sequence number, whether or not that item has arrived.
pub fn Buffer.mark_pause(edit self, after: Int) {
  claim identical(self, Buffer { ..old self, pacer: @pacer })
  claim @pacer.last_played == old @pacer.last_played and @pacer.covered == old @pacer.covered
  claim every time: Duration { @is_patient(time) == (old self).is_patient(time) }

  @pacer.mark_pause(after, @settings())
}

// Says what to do now. Call it once in each interval, in pauses too.
pub fn Buffer.tick(edit self, now: Duration) -> Action<T> {
  spec before = old self

  // What leaves is counted and in order, and the items that stay keep their delays.
  claim @has_counted(result, before)
  claim @has_kept_order(result, before)
  claim @queue.is_rest_of(before.queue)

  // What may play, be skipped and be held back.
  claim if played(result) is some(item) { @has_played(item, before, now) }
  claim if played(result) is some(item) { @is_within_maximum(item, now) }
  claim every item in skipped(result) { before.may_skip(item, played(result), now) }
  claim if played(result) is none { @may_hold_back(now) }

  // When the delay is corrected.
  claim before.stretches_when_due(result, now)
  claim before.skips_when_due(result, now)
  claim @has_kept_patience(result, before, now)

  // What it leaves for later arrivals.
  claim identical(@estimator, before.estimator)
  claim @has_noted_gap(result, before)

  var left_out = @skip_expired(now)
  choice = @pacer.tick(@outlook(now), @settings())
  prove if choice is :stretch | :skip { left_out.size == 0 }
  prove if left_out.size == 0 { (choice is :skip) == before.is_skip_due(now) }
  if choice is :skip { left_out.push(@queue.release(:skipped)) }
  prove if left_out.last() is some(last) {
    before.earliest(last.sequence) is some(from)
      and (now - from <= @settings().max_delay) == (choice is :skip)
  }

  match choice {
    :play | :skip => {
      item = @queue.release(:played)
      @last_delay = @pacer.last_played?.delay
      @is_expiring = false
      if left_out.is_empty() { :play(item) } else { :skip(left_out, item) }
    }
    _ if not left_out.is_empty() => {
      @is_expiring = true
      :skip(left_out, none)
    }
    :stretch => :stretch
    :cover(gap) => :cover(gap)
  }
}

// Starts over as a new buffer would, for when you know that the route has changed. It skips the
// waiting items, and returns them in order. The counts, the reported delay and the order run on.
pub fn Buffer.restart(edit self) -> ignorable List<Item<T>> {
  spec before = old self

  // It returns just the items that were waiting, in order, and their numbers can't wait again.
  claim waiting.are_items_of(result, before.queue.items.entries())
  claim every at in 1..result.size { result[at - 1].sequence < result[at].sequence }
  claim every item in result {
    not before.is_closed(item.sequence) and @is_closed(item.sequence)
  }

  claim tally.is_released(0, result.size, before.counts(), @counts()) and @counts().waiting == 0

  claim @delay() == before.delay() and @queue.keeps_numbers_of(before.queue)

  // All that measures and paces is as it is in a new buffer.
  claim identical(@estimator, Estimator(before.settings())) and identical(@pacer, Pacer())
  claim not @is_expiring

  @estimator = Estimator(@settings())
  @pacer = Pacer()
  @is_expiring = false
  @queue.restart()
}

// The shortest delay that meets the target loss, or the nearest bound to it.
pub fn Buffer.lasting_delay(self) -> Duration {
  claim @settings().min_delay <= result <= @settings().max_delay
  claim loss.is_shortest(result, @estimator.heard.items, @settings())

  @estimator.lasting_delay()
}

// The delay with which the last item played, or none before the first.
pub fn Buffer.delay(self) -> Duration? {
  claim if result is some(delay) { @settings().min_delay <= delay <= @settings().max_delay }

  @last_delay
}

// Whether a spike began within the last `spike_length`, after a calm time.
pub fn Buffer.is_in_spike(self, now: Duration) -> Bool { @estimator.is_in_spike(now) }

pub fn Buffer.counts(self) -> Counts {
  claim result.received
    == result.played + result.waiting + result.late + result.skipped + result.duplicate

  @queue.counts()
}

pub fn Buffer.settings(self) -> ValidSettings { @estimator.settings }

// Whether an arriving item, which isn't a duplicate, has come too late to play.
fn Buffer.is_late(self, item: Item<T>, reading: Reading) -> Bool {
  claim result
    == @has_to_be_late(item.sequence, item.created, reading.lateness, reading.lasting_delay)

  if reading.lateness > @settings().max_delay { return true }
  if not @queue.is_in_order(item.sequence) { return true }

  // Each tick that's covered after an item plays is the turn of the next number.
  last = @pacer.last_played else return false
  last.turns_until(item.sequence) <= @pacer.covered and not @is_forgiven(item, reading, last)
}

// Whether an item may still play, though a tick has covered its turn since `last` played.
fn Buffer.is_forgiven(self, item: Item<T>, reading: Reading, last: Timing) -> Bool {
  settings = @settings()

  // The cover came too soon, as one may if a tick is early or a trip has got faster.
  is_within_delay = reading.lateness <= max(reading.lasting_delay, last.delay)

  // Only a gap's first items lose their turns. Otherwise a route that got a little slower would go
  // unheard until the histogram caught up.
  is_far_into_gap = last.turns_until(item.sequence) > turns_at_risk(settings)

  // A stall's gap has been covered already, and dropping its items would lose whole words as well.
  is_outlier = reading.is_outlier(settings)

  // The covers were for a pause, or for an item that's still to play before this one.
  follows_pause = @pacer.has_pause(last, item.sequence, item.created, settings)
  follows_waiting_item = @queue.first() is some(first) and first.item.sequence < item.sequence
  prove if @queue.first() is some(first) { @queue.items.has(first.item.sequence) }

  is_within_delay or is_far_into_gap or is_outlier or follows_pause or follows_waiting_item
}

// How many of a gap's first turns can be lost. The division is kept out of generic code, whose
// guards a user's release has to prove again.
fn turns_at_risk(settings: ValidSettings) -> Int {
  max(settings.spike_threshold / settings.interval, 1)
}

fn Buffer.skip_expired(edit self, now: Duration) -> List<Item<T>> {
  claim identical(self, Buffer { ..old self, queue: @queue })
  claim @queue.is_rest_of(old @queue)
    and tally.is_released(0, result.size, (old @queue).counts(), @queue.counts())
  claim if @queue.first() is some(first) { now - @queue.earliest(first) <= @settings().max_delay }
  claim every item in result {
    (old @queue).items.get(item.sequence) is some(held)
      and identical(held.item, item)
      and now - (old @queue).earliest(held) > @settings().max_delay
  }

  claim waiting.have_left(result, @queue.position)
  claim if result.size == 0 { identical(@queue, old @queue) }

  // Once an item has expired, the next doesn't follow on from the last that played.
  claim if result.size > 0 and @queue.first() is some(first) and @pacer.last_played is some(last) {
    first.item.sequence > last.sequence + 1
  }

  claim if (old @queue).first() is some(first)
      and now - (old @queue).earliest(first) <= @settings().max_delay {
    result.size == 0
  }

  var expired = List<Item<T>>()
  while @queue.first() is some(first) and now - @queue.earliest(first) > @settings().max_delay {
    decreases @queue.items.size

    expired.push(@queue.release(:skipped))
  }

  expired
}

fn Buffer.outlook(self, now: Duration) -> Outlook {
  claim @pacer.is_skip_due(result, @settings()) == @is_skip_due(now)

  Outlook {
    now,
    first: @queue.first().map(held => @timing(held, now)),
    second: @queue.second().map(held => @timing(held, now)),
    lasting_delay: @lasting_delay(),
    is_in_spike: @is_in_spike(now),
  }
}

fn Buffer.timing(self, held: Held<T>, now: Duration) -> Timing {
  Timing {
    sequence: held.item.sequence,
    created: held.item.created,
    delay: now - @queue.earliest(held),
    fastest_trip: @queue.earliest(held) - held.item.created,
  }
}
