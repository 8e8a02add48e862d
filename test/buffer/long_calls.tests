// Long calls over the demo's network, judged by what a listener would get.

import playout { Action, Counts, Item, Settings }
import /demo/network { Packet, Scene, simulate_call }
import ../support/arrivals { Arrival }
import ../support/player { Player }

data Report {
  counts: Counts = Counts {},
  stretches: Int = 0,

  // For each item that played, the time from its creation.
  latencies: List<Duration> = [],
  changes_in_pauses: Int = 0,
  changes_in_phrases: Int = 0,
  last_played: Item<Int>? = none,
}

fn Report.note(edit self, action: Action<Int>, now: Duration) {
  if action is :stretch { @stretches += 1 }
  if action is :play(item) | :skip(_, some(item)) { @note_played(item, now) }
}

fn Report.note_played(edit self, item: Item<Int>, now: Duration) {
  latency = now - item.created
  if @last_played is some(last) and @latencies.last() != latency {
    if item.created - last.created > 20ms * (item.sequence - last.sequence) {
      @changes_in_pauses += 1
    } else {
      @changes_in_phrases += 1
    }
  }

  @latencies.push(latency)
  @last_played = item
}

fn Report.loss(self) -> F64 { F64(@counts.late + @counts.skipped) / F64(@counts.received) }

fn Report.median_latency(self) -> Duration { @latencies.sorted()[@latencies.size / 2] }

fn arrival_of(packet: Packet) -> Arrival {
  Arrival { sequence: packet.item.sequence, created: packet.item.created, arrived: packet.arrived }
}

fn listen(call: [Packet], settings: Settings, steps: [Duration] = []) -> Report {
  marked = call.filter(packet => packet.ends_phrase).map(arrival_of)
  var player = Player(call.map(arrival_of), settings, marked, steps), report = Report {}
  while not player.is_over() {
    now = player.now
    report.note(player.tick(), now)
  }

  Report { ..report, counts: player.buffer.counts() }
}

test "a call meets its target loss, within a tick of the best fixed delay" {
  jitter = each(10ms, 30ms, 60ms)
  target_loss = each(0.01, 0.1)
  report = listen(simulate_call([Scene { length: 5m, jitter }], 1), Settings { target_loss })
  expect report.loss() <= target_loss

  // This is the network's base time, and the exponential distribution's quantile.
  best = 0.030 - target_loss.ln() * jitter.float_seconds()
  expect report.median_latency().float_seconds()
    <= best + (20ms + Settings {}.resolution).float_seconds()
}

test "the delay changes mostly in pauses, even where items are lost" {
  scene = Scene { length: 10m, jitter: each(30ms, 60ms), loss: each(0.0, 0.03) }
  report = listen(simulate_call([scene], 2), Settings {})
  expect report.changes_in_pauses > 2 * report.changes_in_phrases
}

test "a stall in every half minute loses nothing" {
  scenes = List.filled(6, Scene { length: 30s, jitter: 1ms, stall: 300ms, has_pauses: false })
  report = listen(simulate_call(scenes, 3), Settings {})
  expect report.counts.late == 0 and report.median_latency() <= 60ms
}

test "a stall every two seconds is learned" {
  scenes = List.filled(60, Scene { length: 2s, jitter: 1ms, stall: 200ms, has_pauses: false })
  report = listen(simulate_call(scenes, 3), Settings { target_loss: 0.005 })
  expect report.loss() <= 0.005 and report.median_latency() == 240ms
}

const music = Scene { length: 200s, jitter: 1ms, has_pauses: false }

// One part in a thousand is ten of the music's 10,000 items.
test "a player that runs slow skips just enough" {
  report = listen(simulate_call([music], 4), Settings { initial_lateness: 10ms }, [20_020us])
  expect 9 <= report.counts.skipped <= 11 and report.stretches == 0
}

test "a player that runs fast stretches just enough" {
  report = listen(simulate_call([music], 4), Settings { min_delay: 60ms }, [19_980us])
  expect 9 <= report.stretches <= 11 and report.counts.played == 10_000
}

test "uneven ticks don't cause stretches or skips over and over" {
  steps: List<Duration> = each([17ms, 24ms, 19ms], [0ms, 40ms])
  report = listen(simulate_call([music], 5), Settings { min_delay: 60ms }, steps)
  expect report.stretches <= 1 and report.counts.played == 10_000
}
