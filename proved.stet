// Laws about several calls. This file is only here for its proofs, and users can't import it.

import ./lateness/estimator { Estimator }
import ./playout { Buffer, InvalidSettings, Item, Settings }
import ./waiting

pub type Call = receive(Item<Text>, Duration) | mark_pause(Int) | tick(Duration)

// Whatever calls are made, the items that play have rising sequence numbers, and are all counted.
pub fn play_in_order(edit buffer: Buffer<Text>, calls: [Call]) -> List<Int> {
  claim every at in 1..result.size { result[at - 1] < result[at] }
  claim buffer.counts().played == (old buffer).counts().played + result.size

  var played = List<Int>()
  for call in calls {
    invariant waiting.has_not_gone_back(played.last(), buffer.position())

    match call {
      :receive(item, arrived) => _ = buffer.receive(item, arrived)
      :mark_pause(after) => buffer.mark_pause(after)
      :tick(now) => if buffer.tick(now) is :play(item) | :skip(_, some(item)) {
        played.push(item.sequence)
      }
    }
  }

  played
}

// Whatever calls are made, an item is only called a duplicate if its number has come before.
pub fn spare_first_copies(settings: Settings, calls: [Call]) -> Bool fails InvalidSettings {
  claim if succeeds { result }

  var buffer = Buffer<Text>.new(settings), received = List<Int>()
  for call in calls {
    invariant every sequence: Int {
      if buffer.has_seen(sequence) { received.has(sequence) }
    }

    match call {
      :receive(item, arrived) => {
        is_first_copy = not received.has(item.sequence)
        received.push(item.sequence)
        if buffer.receive(item, arrived) is :duplicate and is_first_copy { return false }
      }
      :mark_pause(after) => buffer.mark_pause(after)
      :tick(now) => _ = buffer.tick(now)
    }
  }

  true
}

// Once an item has played after a pause or at the right delay, no tick stretches or skips an item
// that flows within the bounds until `patience` has passed, whatever arrives in between.
pub fn wait_for_pause(
  edit buffer: Buffer<Text>,
  start: Duration,
  calls: [Call],
) -> ProofOnly<Bool> {
  claim result

  spec first = buffer
  opening = buffer.tick(start)
  spec has_to_wait = playout.played(opening) is some(item) and first.renews_patience(item, start)
  spec until = start + buffer.settings().patience
  spec var has_waited = true
  for call in calls {
    invariant has_waited
    invariant every time: Duration {
      if has_to_wait and time < until { buffer.is_patient(time) }
    }

    match call {
      :receive(item, arrived) => _ = buffer.receive(item, arrived)
      :mark_pause(after) => buffer.mark_pause(after)
      :tick(now) => {
        spec is_due = has_to_wait and now < until and buffer.next_in_flow(now) is not none
        action = buffer.tick(now)
        spec has_waited = has_waited and (not is_due or action is :play(_))
      }
    }
  }

  proof_only(has_waited)
}

// Once an item has been kept, nothing plays past the maximum delay by its trip, until `memory` more
// have come outside spikes, or all have been over the maximum for longer than a spike lasts.
pub fn remember_trip(
  edit buffer: Buffer<Text>,
  first: Item<Text>,
  start: Duration,
  calls: [Call],
) -> Bool {
  claim result

  settings = buffer.settings()
  trip = start - first.created
  if buffer.receive(first, start) is not :waiting { return true }
  var age = 0
  var over_since: Duration? = none
  for call in calls {
    invariant identical(buffer.settings(), settings) and 0 <= age < settings.memory
    invariant buffer.estimator.baseline.remembers(trip, age)
    invariant buffer.estimator.unplayable_since == over_since

    match call {
      :receive(item, arrived) => {
        is_over = buffer.estimator.lateness_of(item.created, arrived) > settings.max_delay
        if buffer.receive(item, arrived) is :duplicate { continue }
        over_since = if is_over { over_since else arrived } else { none }
        if over_since is some(since) and arrived - since > settings.spike_length { break }
        if not buffer.is_in_spike(arrived) { age += 1 }
        if age == settings.memory { break }
      }
      :mark_pause(after) => buffer.mark_pause(after)
      :tick(now) => if buffer.tick(now) is :play(item) | :skip(_, some(item)) {
        if now - (item.created + trip) > settings.max_delay { return false }
      }
    }
  }

  true
}

// Once twice `memory` items have come outside spikes, no trip from before them counts any longer.
pub fn forget_trips(edit buffer: Buffer<Text>, fastest: Duration, calls: [Call]) -> Bool {
  require every call in calls {
    if call is :receive(item, arrived) { arrived - item.created >= fastest }
  }

  claim result

  memory = buffer.settings().memory
  var age = 0
  for call in calls {
    invariant buffer.settings().memory == memory
    invariant buffer.estimator.baseline.is_forgetting(fastest, age)

    match call {
      :receive(item, arrived) => {
        if buffer.receive(item, arrived) is not :duplicate and not buffer.is_in_spike(arrived) {
          age += 1
        }
      }
      :mark_pause(after) => buffer.mark_pause(after)
      :tick(now) => _ = buffer.tick(now)
    }
  }

  age < 2 * memory or buffer.estimator.baseline.fastest >= fastest
}

pub data Trip { created: Duration, arrived: Duration }

// In a settled stream, a spike of any height and shape never raises the lasting delay: not while it
// lasts, and not while the items after it are on time. This returns false if the delay rose.
pub fn ride_out_spike(
  edit estimator: Estimator,
  start: Duration,
  spike: [Trip],
  after: [Trip],
) -> Bool {
  proved require estimator.is_settled(start)
  require spike.size <= estimator.settings.capacity
  require every trip in spike {
    0s <= trip.arrived - start <= estimator.settings.spike_length
  }

  claim result

  settings = estimator.settings
  before = estimator.lasting_delay()
  var has_peaked = false
  for at, trip in spike {
    invariant identical(estimator.settings, settings) and estimator.lasting_delay() <= before
    invariant estimator.was_playable_until(start)
    invariant if has_peaked {
      estimator.filter.has_peaked(start)
    } else {
      estimator.filter.is_rising(start, at, settings)
    }

    // A rise that doesn't pass the threshold within the onset isn't a spike.
    if not has_peaked and trip.arrived - start >= settings.spike_onset { return true }
    excess = estimator.lateness_of(trip.created, trip.arrived) - estimator.lasting_delay()
    if excess > settings.spike_threshold { has_peaked = true }
    _ = estimator.observe(trip.created, trip.arrived)
    if estimator.lasting_delay() > before { return false }
  }

  if not has_peaked { return true }
  for trip in after {
    invariant estimator.lasting_delay() <= before and estimator.filter.suspects.size == 0

    if estimator.lateness_of(trip.created, trip.arrived) > estimator.lasting_delay() { break }
    _ = estimator.observe(trip.created, trip.arrived)
    if estimator.lasting_delay() > before { return false }
  }

  true
}
