// The terms in which a buffer's claims are written. They restate its rules apart from the code.

part of playout

// No item can play unless it's numbered above this. A tick moves it to each item that it returns.
pub spec fn Buffer.position(self) -> Int? { @queue.position }

// The time from which a waiting item's delay counts.
spec fn Buffer.earliest(self, sequence: Int) -> Duration? {
  @queue.earliest(try @queue.items.get(sequence))
}

internal spec fn Buffer.has_seen(self, sequence: Int) -> Bool { @queue.has_seen(sequence) }

internal spec fn Buffer.is_closed(self, sequence: Int) -> Bool { @queue.is_closed(sequence) }

// How much longer an arriving item took than the fastest recent one.
spec fn Buffer.lateness(self, created: Duration, arrived: Duration) -> Duration {
  arrived - created - @estimator.fastest_trip_with(created, arrived, @is_expiring)
}

// How an arriving item has to be counted.
spec fn Buffer.receipt_for(self, sequence: Int, created: Duration, arrived: Duration) -> Receipt {
  if @has_seen(sequence) { return :duplicate }
  if @has_to_be_late(sequence, created, @lateness(created, arrived), @lasting_delay()) {
    return :late
  }

  if @counts().waiting < @settings().capacity { :waiting } else { :skipped }
}

// It's over the maximum delay or out of order, or else its turn was covered and it isn't forgiven.
spec fn Buffer.has_to_be_late(
  self,
  sequence: Int,
  created: Duration,
  lateness: Duration,
  lasting_delay: Duration,
) -> Bool {
  Settings { interval, max_delay, spike_threshold, .. } = @settings()
  if lateness > max_delay or not waiting.is_after(sequence, @position()) { return true }
  last = @pacer.last_played else return false
  place = sequence - last.sequence
  is_forgiven = lateness <= lasting_delay
    or lateness <= last.delay
    or (place > 1 and place * interval.micros() > spike_threshold.micros())
    or lateness - lasting_delay > spike_threshold
    or @pacer.pauses_before(sequence, created, @settings())
    or @queue.has_before(sequence)
  1 <= place <= @pacer.covered and not is_forgiven
}

// Whether a tick may leave out the item before this one, to shorten the delay.
spec fn Buffer.may_skip_to(self, sequence: Int, now: Duration) -> Bool {
  if sequence == Int.min_value() { return false }
  from = @earliest(sequence - 1) else return false
  to = @earliest(sequence) else return false
  pacing.is_worth_a_skip(now - from, now - to, @lasting_delay(), @settings())
    and not @is_in_spike(now)
}

// A skip of the first item would help and can't wait, and the times show no pause on either side.
spec fn Buffer.is_skip_due(self, first: Item<T>, now: Duration) -> Bool {
  Held { item: second, .. } = @queue.second() else return false
  @pacer.runs_on_to(first.sequence, first.created, @settings())
    and second.sequence == first.sequence + 1
    and (second.created - first.created).micros() < 2 * @settings().interval.micros()
    and @may_skip_to(second.sequence, now)
    and not @is_patient(now)
}

// Whether the delay is still waiting for a pause at this time.
internal spec fn Buffer.is_patient(self, time: Duration) -> Bool { @pacer.is_patient(time) }

// The item that follows the last one played without a break, if it's waiting and within the bounds.
internal spec fn Buffer.next_in_flow(self, now: Duration) -> Timing? {
  Held { item, .. } = try @queue.first()
  from = try @earliest(item.sequence)
  delay = now - from
  if not @pacer.is_next_in_flow(item.sequence, item.created, @settings()) { return none }
  if not (@settings().min_delay <= delay <= @settings().max_delay) { return none }
  Timing {
    sequence: item.sequence,
    created: item.created,
    delay,
    fastest_trip: from - item.created,
  }
}

// Whether this action plays an item that follows a pause, or has the right delay.
internal spec fn Buffer.renews_patience(self, action: Action<T>, now: Duration) -> Bool {
  item = played(action) else return false
  @earliest(item.sequence) is some(from)
    and @pacer.renews_patience(
      item.sequence,
      item.created,
      now - from,
      @is_correction(action, now),
      @lasting_delay(),
      @settings(),
    )
}

// Whether this action stretches, or skips an item that's within the maximum delay.
spec fn Buffer.is_correction(self, action: Action<T>, now: Duration) -> Bool {
  last = skipped(action).last() else return action is :stretch
  @earliest(last.sequence) is some(from) and now - from <= @settings().max_delay
}

pub spec fn played<T: Owned>(action: Action<T>) -> Item<T>? {
  match action {
    :play(item) => item
    :skip(_, next) => next
    :stretch | :cover(_) => none
  }
}

spec fn skipped<T: Owned>(action: Action<T>) -> [Item<T>] {
  if action is :skip(items, _) { items } else { [] }
}
