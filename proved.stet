// Laws about several calls. This file is only here for its proofs, and users can't import it.

import ./playout { Buffer, InvalidSettings, Item, Settings }
import ./rtp { Packet, Receiver }
import ./unwrapping { Place }
import ./waiting

pub type Call = receive(Item<Text>, Duration) | mark_pause(Int) | tick(Duration) | restart

// Whatever calls are made, the items that play have rising sequence numbers, and are all counted.
pub fn play_in_order(edit buffer: Buffer<Text>, calls: [Call]) -> List<Int> {
  claim every at in 1..result.size { result[at - 1] < result[at] }
  claim buffer.counts().played == (old buffer).counts().played + result.size

  var played = List<Int>()
  for call in calls {
    invariant waiting.has_not_gone_back(played.last(), buffer.position())

    match call {
      :receive(item, arrived) => _ = buffer.receive(item, arrived)
      :mark_pause(after) => buffer.mark_pause(after)
      :tick(now) => if buffer.tick(now) is :play(item) | :skip(_, some(item)) {
        played.push(item.sequence)
      }
      :restart => buffer.restart()
    }
  }

  played
}

// Whatever calls are made, an item is only called a duplicate if its number has come before.
pub fn spare_first_copies(settings: Settings, calls: [Call]) -> Bool fails InvalidSettings {
  claim if succeeds { result }

  var buffer = Buffer<Text>.new(settings), received = List<Int>()
  for call in calls {
    invariant every sequence: Int {
      if buffer.has_seen(sequence) { received.has(sequence) }
    }

    match call {
      :receive(item, arrived) => {
        is_first_copy = not received.has(item.sequence)
        received.push(item.sequence)
        if buffer.receive(item, arrived) is :duplicate and is_first_copy { return false }
      }
      :mark_pause(after) => buffer.mark_pause(after)
      :tick(now) => _ = buffer.tick(now)
      :restart => buffer.restart()
    }
  }

  true
}

// Once a restart has handed an item back, no tick or restart returns one with its number, whatever
// copies arrive.
pub fn hand_back_once(edit buffer: Buffer<Text>, sequence: Int, calls: [Call]) -> Bool {
  claim result

  if not buffer.restart().any(item => item.sequence == sequence) { return true }
  for call in calls {
    invariant buffer.is_closed(sequence)

    match call {
      :receive(item, arrived) => _ = buffer.receive(item, arrived)
      :mark_pause(after) => buffer.mark_pause(after)
      :tick(now) => {
        action = buffer.tick(now)
        if action is :play(item) | :skip(_, some(item)) and item.sequence == sequence {
          return false
        }

        if action is :skip(items, _) and items.any(item => item.sequence == sequence) {
          return false
        }
      }
      :restart => if buffer.restart().any(item => item.sequence == sequence) { return false }
    }
  }

  true
}

// Once an item has played after a pause or at the right delay, no tick stretches or skips an item
// that flows within the bounds until `patience` has passed or it restarts, whatever arrives.
pub fn wait_for_pause(
  edit buffer: Buffer<Text>,
  start: Duration,
  calls: [Call],
) -> ProofOnly<Bool> {
  claim result

  spec first = buffer
  opening = buffer.tick(start)
  spec has_to_wait = first.renews_patience(opening, start)
  spec until = start + buffer.settings().patience
  spec var has_waited = true
  for call in calls {
    invariant every time: Duration {
      if has_to_wait and time < until { buffer.is_patient(time) }
    }

    match call {
      :receive(item, arrived) => _ = buffer.receive(item, arrived)
      :mark_pause(after) => buffer.mark_pause(after)
      :tick(now) => {
        spec is_due = has_to_wait and now < until and buffer.next_in_flow(now) is not none
        action = buffer.tick(now)
        spec has_waited = has_waited and (not is_due or action is :play(_))
      }
      :restart => break
    }
  }

  proof_only(has_waited)
}

// Once an item has been kept, nothing plays past the maximum delay by its trip, until `memory` more
// have come outside spikes, all have been unplayable for longer than a spike lasts, or it restarts.
// Each long silence makes that trip slower, and a duplicate doesn't end one.
pub fn remember_trip(
  edit buffer: Buffer<Text>,
  first: Item<Text>,
  start: Duration,
  calls: [Call],
) -> Bool {
  claim result

  settings = buffer.settings()
  var trip = start - first.created, last_arrival = start
  is_first_over = is_unplayable(buffer, first, start)
  if buffer.receive(first, start) is not :waiting { return true }
  var age = 0
  var over_since = if is_first_over { buffer.estimator.outage()?.since } else { none }
  for call in calls {
    invariant identical(buffer.settings(), settings) and 0 <= age < settings.memory
    invariant buffer.estimator.baseline.remembers(trip, age)
    invariant buffer.estimator.baseline.last_arrival == last_arrival
    invariant buffer.estimator.outage()?.since == over_since

    match call {
      :receive(item, arrived) => {
        is_over = is_unplayable(buffer, item, arrived)
        if buffer.receive(item, arrived) is :duplicate { continue }
        if arrived - last_arrival > 1s { trip += (arrived - last_arrival) / 10_000 }
        last_arrival = arrived
        over_since = if is_over { over_since else arrived } else { none }
        if over_since is some(since) and arrived - since > settings.spike_length { break }
        if not buffer.is_in_spike(arrived) { age += 1 }
        if age == settings.memory { break }
      }
      :mark_pause(after) => buffer.mark_pause(after)
      :tick(now) => if buffer.tick(now) is :play(item) | :skip(_, some(item)) {
        if now - (item.created + trip) > settings.max_delay { return false }
      }
      :restart => break
    }
  }

  true
}

// How late an item would be if it arrived now, short of a fresh start.
fn lateness_of(buffer: Buffer<Text>, item: Item<Text>, arrived: Duration) -> Duration {
  claim result == buffer.estimator.lateness_of(item.created, arrived)

  var baseline = copy buffer.estimator.baseline
  baseline.measure(arrived - item.created, arrived)
}

// An item is over the maximum delay, or within an interval of it while items are expiring.
fn is_unplayable(buffer: Buffer<Text>, item: Item<Text>, arrived: Duration) -> Bool {
  spare = buffer.settings().max_delay - lateness_of(buffer, item, arrived)
  spare < if buffer.is_expiring { buffer.settings().interval } else { 0s }
}

// Once twice `memory` items have come outside spikes, no trip from before them counts any longer.
pub fn forget_trips(edit buffer: Buffer<Text>, fastest: Duration, calls: [Call]) -> Bool {
  require every call in calls {
    if call is :receive(item, arrived) { arrived - item.created >= fastest }
  }

  claim result

  memory = buffer.settings().memory
  var age = 0
  for call in calls {
    invariant buffer.settings().memory == memory
    invariant buffer.estimator.baseline.is_forgetting(fastest, age)

    match call {
      :receive(item, arrived) => {
        if buffer.receive(item, arrived) is not :duplicate and not buffer.is_in_spike(arrived) {
          age += 1
        }
      }
      :mark_pause(after) => buffer.mark_pause(after)
      :tick(now) => _ = buffer.tick(now)
      :restart => buffer.restart()
    }
  }

  age < 2 * memory or buffer.estimator.baseline.fastest >= fastest
}

// Whatever calls are made, an outlier begins a spike just when no other has come
// within `spike_spacing`, and fewer than two spikes have begun since a calm run or a fresh start.
// A restart is such a start.
pub fn count_spikes(settings: Settings, calls: [Call]) -> ProofOnly<Bool> fails InvalidSettings {
  claim if succeeds { result }

  var buffer = Buffer<Text>.new(settings)
  spec var spikes = 0
  spec var run = 0
  spec var last_outlier: Duration? = none
  spec var is_right = true
  for call in calls {
    invariant identical(buffer.settings(), settings) and is_right
    invariant buffer.estimator.filter.recent_spikes == spikes
    invariant buffer.estimator.filter.calm_items == run
    invariant buffer.estimator.filter.last_outlier == last_outlier

    match call {
      :receive(item, arrived) => {
        spec is_fresh = buffer.estimator.starts_afresh(item.created, arrived, buffer.is_expiring)
        spec lateness = buffer.estimator.lateness_of(item.created, arrived)
        spec is_outlier =
          not is_fresh and lateness - buffer.lasting_delay() > settings.spike_threshold
        was_in_spike = buffer.is_in_spike(arrived)
        if buffer.receive(item, arrived) is :duplicate { continue }

        spec is_soon = last_outlier is some(time) and arrived - time <= settings.spike_spacing
        spec begins = is_outlier and not was_in_spike and not is_soon and spikes < 2
        spec is_right = is_right and buffer.is_in_spike(arrived) == (was_in_spike or begins)
        spec last_outlier = if is_outlier {
          some(arrived)
        } else if is_fresh {
          none
        } else {
          last_outlier
        }

        spec run = if is_outlier { 0 } else if is_fresh { 1 } else { run + 1 }
        spec is_calm_run = run >= settings.spike_spacing / settings.interval
        spec spikes = if is_fresh or is_calm_run { 0 } else { spikes + Int(begins) }
      }
      :mark_pause(after) => buffer.mark_pause(after)
      :tick(now) => _ = buffer.tick(now)
      :restart => {
        buffer.restart()
        spec spikes = 0
        spec run = 0
        spec last_outlier = none
      }
    }
  }

  proof_only(is_right)
}

// One isolated spike, of any height and shape, never takes the lasting delay above a step that
// allows for the jitter before and after it. While it lasts, it doesn't move the delay at all.
pub fn ride_out_spike(
  edit buffer: Buffer<Text>,
  step: Size,
  start: Duration,
  spike: [Call],
  after: [Call],
) -> Bool {
  proved require buffer.estimator.is_under(step, none)
  proved require if buffer.estimator.outage() is some(outage) {
    outage.spikes < 2
      and outage.overtime_since is none
      and (outage.delay_before is none or not buffer.estimator.filter.needs_calm_run())
  }

  require buffer.estimator.filter.is_calm(start, buffer.settings())
    and not buffer.is_in_spike(start)
  require every call in spike {
    if call is :receive(_, arrived) { 0s <= arrived - start <= buffer.settings().spike_length }
  }

  claim result

  settings = buffer.settings()
  ceiling = i128(settings.min_delay.micros()) + i128(settings.resolution.micros()) * step
  var at_peak: Duration? = none
  for call in spike {
    invariant identical(buffer.settings(), settings) and buffer.lasting_delay().micros() <= ceiling
    invariant if at_peak is none and buffer.estimator.outage() is some(outage) {
      outage.spikes < 2
        and (outage.overtime_since else start) >= start
        and (outage.delay_before is none or not buffer.estimator.filter.needs_calm_run())
    }

    invariant if at_peak is some(delay) {
      buffer.lasting_delay() == delay
        and buffer.estimator.filter.has_peaked(start)
        and buffer.estimator.outage()?.delay_before is none
    } else {
      buffer.estimator.is_under(step, start)
        and buffer.estimator.filter.is_calm(start, settings)
        and not buffer.is_in_spike(start)
    }

    before = buffer.lasting_delay()
    match call {
      :receive(item, arrived) => {
        // A rise isn't a spike unless it passes the threshold within the onset. Nor can that
        // have more items than the capacity, unless they could have been made an interval apart.
        count = buffer.estimator.filter.suspects.size
        span = settings.spike_onset + settings.max_delay + settings.spike_threshold
        is_too_slow = arrived - start >= settings.spike_onset
          or (count >= settings.capacity and settings.interval * count >= span)
        is_outlier = lateness_of(buffer, item, arrived) - before > settings.spike_threshold
        if at_peak is none and not is_outlier and is_too_slow { return true }

        // Nor is it one if two have begun since the last calm run.
        if at_peak is none and is_outlier and buffer.estimator.filter.needs_calm_run() {
          return true
        }

        if buffer.receive(item, arrived) is not :duplicate and is_outlier {
          at_peak = at_peak else before
        }
      }
      :mark_pause(last) => buffer.mark_pause(last)
      :tick(now) => _ = buffer.tick(now)
      :restart => return true
    }

    if buffer.lasting_delay().micros() > ceiling { return false }
    if at_peak is some(delay) and buffer.lasting_delay() != delay { return false }
  }

  if at_peak is none { return true }
  for call in after {
    invariant identical(buffer.settings(), settings) and buffer.estimator.is_under(step, none)
    invariant buffer.estimator.outage()?.delay_before is none

    match call {
      :receive(item, arrived) => {
        // Once the spike is over, an item is jitter if it's within the step, the maximum delay and
        // the threshold.
        lateness = lateness_of(buffer, item, arrived)
        is_jitter = lateness.micros() <= ceiling
          and lateness <= settings.max_delay
          and lateness - buffer.lasting_delay() <= settings.spike_threshold
        if not is_jitter and not buffer.is_in_spike(arrived) { break }

        // Jitter that has been unplayable for this long, outside spikes, is a slower route.
        onset = if buffer.estimator.outage() is some(outage) {
          outage.overtime_since else arrived
        } else {
          arrived
        }

        if is_unplayable(buffer, item, arrived) and arrived - onset > settings.spike_length {
          break
        }

        _ = buffer.receive(item, arrived)
      }
      :mark_pause(last) => buffer.mark_pause(last)
      :tick(now) => _ = buffer.tick(now)
      :restart => break
    }

    if buffer.lasting_delay().micros() > ceiling { return false }
  }

  true
}

pub type RtpCall = receive(Packet<Text>) | tick(Duration) | restart

// For as long as its packets all fit, a receiver does just what a plain buffer does with them once
// they're unwrapped, but for calling some gaps pauses.
pub fn play_as_plain(
  rate: Int,
  settings: Settings,
  limit: Duration,
  calls: [RtpCall],
) -> ProofOnly<Bool> fails InvalidSettings | rtp.InvalidRtpSettings {
  claim if succeeds { result }

  var receiver = Receiver<Text>.new(rate, settings, limit)
  var plain = Buffer<Packet<Text>>.new(settings)
  spec var is_same = true
  for call in calls {
    invariant is_same and receiver.is_just(plain)

    matches = match call {
      :receive(packet) => {
        place = receiver.current.place_of(packet.header()) else break
        receive_in_both(edit receiver, edit plain, packet, place)
      }
      :tick(now) => tick_both(edit receiver, edit plain, now)
      :restart => restart_both(edit receiver, edit plain)
    }

    spec is_same = is_same and matches
  }

  proof_only(
    is_same
      and receiver.counts() == plain.counts()
      and receiver.delay() == plain.delay()
      and receiver.lasting_delay() == plain.lasting_delay()
  )
}

fn receive_in_both(
  edit receiver: Receiver<Text>,
  edit plain: Buffer<Packet<Text>>,
  packet: Packet<Text>,
  place: Place,
) -> ProofOnly<Bool> {
  proved require receiver.is_just(plain) and receiver.current.place_of(packet.header()) == place
  claim result and receiver.is_just(plain)

  if packet.marker { plain.mark_pause(after: place.sequence - 1) }
  if packet.is_last_before_pause { plain.mark_pause(after: place.sequence) }
  item = Item { sequence: place.sequence, created: place.created, value: packet }
  expected = plain.receive(item, packet.arrived)
  receipt = receiver.receive(packet)
  prove identical(receiver.current.buffer, plain)
  proof_only(receipt == expected)
}

fn tick_both(
  edit receiver: Receiver<Text>,
  edit plain: Buffer<Packet<Text>>,
  now: Duration,
) -> ProofOnly<Bool> {
  proved require receiver.is_just(plain)
  claim result and receiver.is_just(plain)

  action = receiver.tick(now)
  expected = plain.tick(now)
  prove identical(receiver.current.buffer, plain)
  prove rtp.is_handed_back(action, expected)
  proof_only(rtp.is_handed_back(action, expected))
}

fn restart_both(
  edit receiver: Receiver<Text>,
  edit plain: Buffer<Packet<Text>>,
) -> ProofOnly<Bool> {
  proved require receiver.is_just(plain)
  claim result and receiver.is_just(plain)

  packets = receiver.restart()
  items = plain.restart()
  prove identical(receiver.current.buffer, plain)
  proof_only(rtp.are_packets_of(packets, items))
}

// Until one takes over, a receiver that's given strangers plays just as one that's spared them.
pub fn ignore_strangers(
  edit alone: Receiver<Text>,
  edit crowded: Receiver<Text>,
  calls: [RtpCall],
) -> ProofOnly<Bool> {
  proved require crowded.only_adds_strangers_to(alone)
  claim result

  takeovers = crowded.takeovers()
  spec var is_same = true
  for call in calls {
    invariant is_same and crowded.only_adds_strangers_to(alone) and crowded.takeovers() == takeovers

    match call {
      :receive(packet) => {
        if alone.current.place_of(packet.header()) is not none { alone.receive(packet) }
        crowded.receive(packet)
        prove crowded.only_adds_strangers_to(alone)
      }
      :tick(now) => {
        action = crowded.tick(now)
        if crowded.takeovers() > takeovers { break }
        expected = alone.tick(now)
        prove crowded.only_adds_strangers_to(alone)
        spec is_same = is_same and identical(action, expected)
      }
      :restart => {
        packets = crowded.restart()
        expected = alone.restart()
        prove crowded.only_adds_strangers_to(alone)
        spec is_same = is_same and identical(packets, expected)
      }
    }

    spec is_same = is_same
      and crowded.delay() == alone.delay()
      and crowded.lasting_delay() == alone.lasting_delay()
  }

  proof_only(is_same)
}
