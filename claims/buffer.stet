// The terms in which a buffer's claims are written. They restate its rules apart from the code.

part of playout

// What a tick promises.

// Just as many items have gone from waiting to played and skipped as the action holds.
spec fn Buffer.has_counted(self, action: Action<T>, before: Buffer<T>) -> Bool {
  tally.is_released(
    Int(played(action) is not none),
    skipped(action).size,
    before.counts(),
    @counts(),
  )
}

// What's skipped has left, in order. What plays comes after that, and after all that left before.
spec fn Buffer.has_kept_order(self, action: Action<T>, before: Buffer<T>) -> Bool {
  if not waiting.have_left(skipped(action), @position()) { return false }
  next = played(action) else return true
  waiting.is_after(next.sequence, before.position())
    and @position() == next.sequence
    and every item in skipped(action) { item.sequence < next.sequence }
}

// The item was waiting, and has the delay that's reported.
spec fn Buffer.has_played(self, item: Item<T>, before: Buffer<T>, now: Duration) -> Bool {
  before.queue.items.get(item.sequence) is some(held)
    and identical(held.item, item)
    and @delay() == now - before.queue.earliest(held)
}

// That's counted from the fastest trip that's recent now, which may not be the one of its delay.
spec fn Buffer.is_within_maximum(self, item: Item<T>, now: Duration) -> Bool {
  now - (item.created + @estimator.fastest_trip()) <= @settings().max_delay
}

// The item is waiting, and is over the maximum delay, or else playing `next` shortens the delay.
spec fn Buffer.may_skip(self, item: Item<T>, next: Item<T>?, now: Duration) -> Bool {
  @queue.items.get(item.sequence) is some(held)
    and identical(held.item, item)
    and (now - @queue.earliest(held) > @settings().max_delay
      or (next is some(after)
        and after.sequence == item.sequence + 1
        and @may_skip_to(after.sequence, now)))
}

// Playing never gets stuck: any first item is still short of the lasting delay, or of the delay of
// the last item played.
spec fn Buffer.may_hold_back(self, now: Duration) -> Bool {
  first = @queue.first() else return true
  now - @queue.earliest(first) < max(@lasting_delay(), @pacer.last_played?.delay else 0s)
}

// While the delay waits for a pause, items that flow play. After that, a short delay stretches.
spec fn Buffer.stretches_when_due(self, action: Action<T>, now: Duration) -> Bool {
  next = @next_in_flow(now) else return true
  if @is_patient(now) {
    return action is :play(item) and item.sequence == next.sequence
  }

  (action is :stretch) == (next.delay < pacing.wanted_delay(@lasting_delay(), @settings()))
}

// Unless an item has expired, a tick skips just when that's due, whatever has been marked.
spec fn Buffer.skips_when_due(self, action: Action<T>, now: Duration) -> Bool {
  first = @queue.first() else return true
  now - @queue.earliest(first) > @settings().max_delay
    or (action is :skip(_, _)) == @is_skip_due(now)
}

// The delay waits after a pause, after an item that plays at the right delay, and after a
// correction.
spec fn Buffer.has_kept_patience(
  self,
  action: Action<T>,
  before: Buffer<T>,
  now: Duration,
) -> Bool {
  every time: Duration {
    @is_patient(time)
      == (before.is_patient(time)
        or (before.is_correction(action, now) and time < now + @settings().correction_spacing)
        or (before.renews_patience(action, now) and time < now + @settings().patience))
  }
}

// Until an item plays, each tick that doesn't stretch is a turn that an item can be late for, and
// items are expiring from the first tick that skips.
spec fn Buffer.has_noted_gap(self, action: Action<T>, before: Buffer<T>) -> Bool {
  if played(action) is not none { return @pacer.covered == 0 and not @is_expiring }
  @pacer.covered == before.pacer.covered + Int(action is not :stretch)
    and @is_expiring == (action is :skip(_, _) or before.is_expiring)
}

// The terms that those are built from, and those of the other calls.

// No item can play unless it's numbered above this. A tick moves it to each item that it returns.
pub spec fn Buffer.position(self) -> Int? { @queue.position }

// The time from which a waiting item's delay counts.
spec fn Buffer.earliest(self, sequence: Int) -> Duration? {
  @queue.earliest(try @queue.items.get(sequence))
}

internal spec fn Buffer.has_seen(self, sequence: Int) -> Bool { @queue.has_seen(sequence) }

internal spec fn Buffer.is_closed(self, sequence: Int) -> Bool { @queue.is_closed(sequence) }

// How much longer an arriving item took than the fastest recent one.
spec fn Buffer.lateness(self, created: Duration, arrived: Duration) -> Duration {
  arrived - created - @estimator.fastest_trip_with(created, arrived, @is_expiring)
}

// How an arriving item has to be counted.
spec fn Buffer.receipt_for(self, sequence: Int, created: Duration, arrived: Duration) -> Receipt {
  if @has_seen(sequence) { return :duplicate }
  if @has_to_be_late(sequence, created, @lateness(created, arrived), @lasting_delay()) {
    return :late
  }

  if @counts().waiting < @settings().capacity { :waiting } else { :skipped }
}

// It's over the maximum delay or out of order, or else its turn was covered and it isn't forgiven.
spec fn Buffer.has_to_be_late(
  self,
  sequence: Int,
  created: Duration,
  lateness: Duration,
  lasting_delay: Duration,
) -> Bool {
  Settings { interval, max_delay, spike_threshold, .. } = @settings()
  if lateness > max_delay or not waiting.is_after(sequence, @position()) { return true }
  last = @pacer.last_played else return false
  place = sequence - last.sequence
  is_forgiven = lateness <= lasting_delay
    or lateness <= last.delay
    or (place > 1 and place * interval.micros() > spike_threshold.micros())
    or lateness - lasting_delay > spike_threshold
    or @pacer.pauses_before(sequence, created, @settings())
    or @queue.has_before(sequence)
  1 <= place <= @pacer.covered and not is_forgiven
}

// Whether a tick may leave out the item before this one, to shorten the delay.
spec fn Buffer.may_skip_to(self, sequence: Int, now: Duration) -> Bool {
  if sequence == Int.min_value() { return false }
  from = @earliest(sequence - 1) else return false
  to = @earliest(sequence) else return false
  pacing.is_worth_a_skip(now - from, now - to, @lasting_delay(), @settings())
    and not @is_in_spike(now)
}

// A skip of the first item would help and can't wait, and the times show no pause on either side.
spec fn Buffer.is_skip_due(self, now: Duration) -> Bool {
  first = @queue.first() else return false
  second = @queue.second() else return false
  @pacer.runs_on_to(first.item.sequence, first.item.created, @settings())
    and second.item.sequence == first.item.sequence + 1
    and (second.item.created - first.item.created).micros() < 2 * @settings().interval.micros()
    and pacing.is_worth_a_skip(
      now - @queue.earliest(first),
      now - @queue.earliest(second),
      @lasting_delay(),
      @settings(),
    )
    and not @is_in_spike(now)
    and not @is_patient(now)
}

// Whether the delay is still waiting for a pause at this time.
internal spec fn Buffer.is_patient(self, time: Duration) -> Bool { @pacer.is_patient(time) }

// The item that follows the last one played without a break, if it's waiting and within the bounds.
internal spec fn Buffer.next_in_flow(self, now: Duration) -> Timing? {
  first = try @queue.first()
  item = first.item
  from = @queue.earliest(first)
  delay = now - from
  if not @pacer.is_next_in_flow(item.sequence, item.created, @settings()) { return none }
  if not (@settings().min_delay <= delay <= @settings().max_delay) { return none }
  Timing {
    sequence: item.sequence,
    created: item.created,
    delay,
    fastest_trip: from - item.created,
  }
}

// Whether this action plays an item that follows a pause, or has the right delay.
internal spec fn Buffer.renews_patience(self, action: Action<T>, now: Duration) -> Bool {
  item = played(action) else return false
  @earliest(item.sequence) is some(from)
    and @pacer.renews_patience(
      item.sequence,
      item.created,
      now - from,
      @is_correction(action, now),
      @lasting_delay(),
      @settings(),
    )
}

// Whether this action stretches, or skips an item that's within the maximum delay.
spec fn Buffer.is_correction(self, action: Action<T>, now: Duration) -> Bool {
  last = skipped(action).last() else return action is :stretch
  @earliest(last.sequence) is some(from) and now - from <= @settings().max_delay
}

pub spec fn played<T: Owned>(action: Action<T>) -> Item<T>? {
  match action {
    :play(item) => item
    :skip(_, next) => next
    :stretch | :cover(_) => none
  }
}

spec fn skipped<T: Owned>(action: Action<T>) -> [Item<T>] {
  if action is :skip(items, _) { items } else { [] }
}
