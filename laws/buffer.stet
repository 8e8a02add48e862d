// A plain buffer's laws on order, patience and recent trips.

part of proved

pub type Call = receive(Item<Text>, Duration) | mark_pause(Int) | tick(Duration) | restart

// Whatever calls are made, the items that play have rising sequence numbers, and are all counted.
pub fn play_in_order(edit buffer: Buffer<Text>, calls: [Call]) -> List<Int> {
  claim every at in 1..result.size { result[at - 1] < result[at] }
  claim buffer.counts().played == (old buffer).counts().played + result.size

  var played = List<Int>()
  for call in calls {
    invariant waiting.has_not_gone_back(played.last(), buffer.position())

    match call {
      :receive(item, arrived) => _ = buffer.receive(item, arrived)
      :mark_pause(after) => buffer.mark_pause(after)
      :tick(now) => if buffer.tick(now) is :play(item) | :skip(_, some(item)) {
        played.push(item.sequence)
      }
      :restart => buffer.restart()
    }
  }

  played
}

// Whatever calls are made, an item is only called a duplicate if its number has come before.
pub fn spare_first_copies(settings: Settings, calls: [Call]) -> Bool fails InvalidSettings {
  claim if succeeds { result }

  var buffer = Buffer<Text>.new(settings), received = List<Int>()
  for call in calls {
    invariant every sequence: Int {
      if buffer.has_seen(sequence) { received.has(sequence) }
    }

    match call {
      :receive(item, arrived) => {
        is_first_copy = not received.has(item.sequence)
        received.push(item.sequence)
        if buffer.receive(item, arrived) is :duplicate and is_first_copy { return false }
      }
      :mark_pause(after) => buffer.mark_pause(after)
      :tick(now) => _ = buffer.tick(now)
      :restart => buffer.restart()
    }
  }

  true
}

// Once a restart has handed an item back, no tick or restart returns one with its number, whatever
// copies arrive.
pub fn hand_back_once(edit buffer: Buffer<Text>, sequence: Int, calls: [Call]) -> Bool {
  claim result

  if not buffer.restart().any(item => item.sequence == sequence) { return true }
  for call in calls {
    invariant buffer.is_closed(sequence)

    match call {
      :receive(item, arrived) => _ = buffer.receive(item, arrived)
      :mark_pause(after) => buffer.mark_pause(after)
      :tick(now) => {
        action = buffer.tick(now)
        if action is :play(item) | :skip(_, some(item)) and item.sequence == sequence {
          return false
        }

        if action is :skip(items, _) and items.any(item => item.sequence == sequence) {
          return false
        }
      }
      :restart => if buffer.restart().any(item => item.sequence == sequence) { return false }
    }
  }

  true
}

// Once an item has played after a pause or at the right delay, no tick stretches or skips an item
// that flows within the bounds until `patience` has passed or it restarts, whatever arrives.
pub fn wait_for_pause(
  edit buffer: Buffer<Text>,
  start: Duration,
  calls: [Call],
) -> ProofOnly<Bool> {
  claim result

  spec first = buffer
  opening = buffer.tick(start)
  spec has_to_wait = first.renews_patience(opening, start)
  spec until = start + buffer.settings().patience
  spec var has_waited = true
  for call in calls {
    invariant every time: Duration {
      if has_to_wait and time < until { buffer.is_patient(time) }
    }

    match call {
      :receive(item, arrived) => _ = buffer.receive(item, arrived)
      :mark_pause(after) => buffer.mark_pause(after)
      :tick(now) => {
        spec is_due = has_to_wait and now < until and buffer.next_in_flow(now) is not none
        action = buffer.tick(now)
        spec has_waited = has_waited and (not is_due or action is :play(_))
      }
      :restart => break
    }
  }

  proof_only(has_waited)
}

// Once an item has been kept, nothing plays past the maximum delay by its trip, until `memory` more
// have come outside spikes, all have been unplayable for longer than a spike lasts, or it restarts.
// Each long silence makes that trip slower, and a duplicate doesn't end one.
pub fn remember_trip(
  edit buffer: Buffer<Text>,
  first: Item<Text>,
  start: Duration,
  calls: [Call],
) -> Bool {
  claim result

  settings = buffer.settings()
  var trip = start - first.created, last_arrival = start
  is_first_over = is_unplayable(buffer, first, start)
  if buffer.receive(first, start) is not :waiting { return true }
  var age = 0
  var over_since = if is_first_over { buffer.estimator.outage()?.since } else { none }
  for call in calls {
    invariant identical(buffer.settings(), settings) and 0 <= age < settings.memory
    invariant buffer.estimator.baseline.remembers(trip, age)
    invariant buffer.estimator.baseline.last_arrival == last_arrival
    invariant buffer.estimator.outage()?.since == over_since

    match call {
      :receive(item, arrived) => {
        is_over = is_unplayable(buffer, item, arrived)
        if buffer.receive(item, arrived) is :duplicate { continue }
        if arrived - last_arrival > 1s { trip += (arrived - last_arrival) / 10_000 }
        last_arrival = arrived
        over_since = if is_over { over_since else arrived } else { none }
        if over_since is some(since) and arrived - since > settings.spike_length { break }
        if not buffer.is_in_spike(arrived) { age += 1 }
        if age == settings.memory { break }
      }
      :mark_pause(after) => buffer.mark_pause(after)
      :tick(now) => if buffer.tick(now) is :play(item) | :skip(_, some(item)) {
        if now - (item.created + trip) > settings.max_delay { return false }
      }
      :restart => break
    }
  }

  true
}

// Once twice `memory` items have come outside spikes, no trip from before them counts any longer.
pub fn forget_trips(edit buffer: Buffer<Text>, fastest: Duration, calls: [Call]) -> Bool {
  require every call in calls {
    if call is :receive(item, arrived) { arrived - item.created >= fastest }
  }

  claim result

  memory = buffer.settings().memory
  var age = 0
  for call in calls {
    invariant buffer.settings().memory == memory
    invariant buffer.estimator.baseline.is_forgetting(fastest, age)

    match call {
      :receive(item, arrived) => {
        if buffer.receive(item, arrived) is not :duplicate and not buffer.is_in_spike(arrived) {
          age += 1
        }
      }
      :mark_pause(after) => buffer.mark_pause(after)
      :tick(now) => _ = buffer.tick(now)
      :restart => buffer.restart()
    }
  }

  age < 2 * memory or buffer.estimator.baseline.fastest >= fastest
}

// How late an item would be if it arrived now, short of a fresh start.
fn lateness_of(buffer: Buffer<Text>, item: Item<Text>, arrived: Duration) -> Duration {
  claim result == buffer.estimator.lateness_of(item.created, arrived)

  var baseline = copy buffer.estimator.baseline
  baseline.measure(arrived - item.created, arrived)
}

// An item is over the maximum delay, or within an interval of it while items are expiring.
fn is_unplayable(buffer: Buffer<Text>, item: Item<Text>, arrived: Duration) -> Bool {
  spare = buffer.settings().max_delay - lateness_of(buffer, item, arrived)
  spare < if buffer.is_expiring { buffer.settings().interval } else { 0s }
}
