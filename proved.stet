// Laws about several calls. This file is only here for its proofs, and users can't import it.

import ./lateness/estimator { Estimator }
import ./playout { Buffer, InvalidSettings, Item, Settings }
import ./waiting

pub type Call = receive(Item<Text>, Duration) | mark_pause(Int) | tick(Duration)

// Whatever calls are made, the items that play have rising sequence numbers, and are all counted.
pub fn play_in_order(edit buffer: Buffer<Text>, calls: [Call]) -> List<Int> {
  claim every at in 1..result.size { result[at - 1] < result[at] }
  claim buffer.counts().played == (old buffer).counts().played + result.size

  var played = List<Int>()
  for call in calls {
    invariant waiting.has_not_gone_back(played.last(), buffer.position())

    match call {
      :receive(item, arrived) => _ = buffer.receive(item, arrived)
      :mark_pause(after) => buffer.mark_pause(after)
      :tick(now) => if buffer.tick(now) is :play(item) | :skip(_, some(item)) {
        played.push(item.sequence)
      }
    }
  }

  played
}

// Whatever calls are made, an item is only called a duplicate if its number has come before.
pub fn spare_first_copies(settings: Settings, calls: [Call]) -> Bool fails InvalidSettings {
  claim if succeeds { result }

  var buffer = Buffer<Text>.new(settings), received = List<Int>()
  for call in calls {
    invariant every sequence: Int {
      if buffer.has_seen(sequence) { received.has(sequence) }
    }

    match call {
      :receive(item, arrived) => {
        is_first_copy = not received.has(item.sequence)
        received.push(item.sequence)
        if buffer.receive(item, arrived) is :duplicate and is_first_copy { return false }
      }
      :mark_pause(after) => buffer.mark_pause(after)
      :tick(now) => _ = buffer.tick(now)
    }
  }

  true
}

// Once an item has played after a pause or at the right delay, no tick stretches or skips an item
// that flows within the bounds until `patience` has passed, whatever arrives in between.
pub fn wait_for_pause(
  edit buffer: Buffer<Text>,
  start: Duration,
  calls: [Call],
) -> ProofOnly<Bool> {
  claim result

  spec first = buffer
  opening = buffer.tick(start)
  spec has_to_wait = playout.played(opening) is some(item) and first.renews_patience(item, start)
  spec until = start + buffer.settings().patience
  spec var has_waited = true
  for call in calls {
    invariant has_waited
    invariant every time: Duration {
      if has_to_wait and time < until { buffer.is_patient(time) }
    }

    match call {
      :receive(item, arrived) => _ = buffer.receive(item, arrived)
      :mark_pause(after) => buffer.mark_pause(after)
      :tick(now) => {
        spec is_due = has_to_wait and now < until and buffer.next_in_flow(now) is not none
        action = buffer.tick(now)
        spec has_waited = has_waited and (not is_due or action is :play(_))
      }
    }
  }

  proof_only(has_waited)
}

pub data Trip { created: Duration, arrived: Duration }

// In a settled stream, a spike of any height and shape never raises the lasting delay: not while it
// lasts, and not while the items after it are on time. This returns false if the delay rose.
pub fn ride_out_spike(
  edit estimator: Estimator,
  start: Duration,
  spike: [Trip],
  after: [Trip],
) -> Bool {
  proved require estimator.is_settled(start)
  require spike.size <= estimator.settings.capacity
  require every trip in spike {
    0s <= trip.arrived - start <= estimator.settings.spike_length
  }

  claim result

  settings = estimator.settings
  before = estimator.lasting_delay()
  var has_peaked = false
  for at, trip in spike {
    invariant identical(estimator.settings, settings) and estimator.lasting_delay() <= before
    invariant estimator.was_playable_until(start)
    invariant if has_peaked {
      estimator.filter.has_peaked(start)
    } else {
      estimator.filter.is_rising(start, at, settings)
    }

    // A rise that doesn't pass the threshold within the onset isn't a spike.
    if not has_peaked and trip.arrived - start >= settings.spike_onset { return true }
    excess = estimator.lateness_of(trip.created, trip.arrived) - estimator.lasting_delay()
    if excess > settings.spike_threshold { has_peaked = true }
    _ = estimator.observe(trip.created, trip.arrived)
    if estimator.lasting_delay() > before { return false }
  }

  if not has_peaked { return true }
  for trip in after {
    invariant estimator.lasting_delay() <= before and estimator.filter.suspects.size == 0

    if estimator.lateness_of(trip.created, trip.arrived) > estimator.lasting_delay() { break }
    _ = estimator.observe(trip.created, trip.arrived)
    if estimator.lasting_delay() > before { return false }
  }

  true
}
