// Long calls over the demo's network, judged by what a listener would get.

import playout { Buffer, Counts, Item, Settings }
import /demo/network { Frame, Packet, Scene, simulate_call }

data Report {
  counts: Counts = Counts {},
  stretches: Int = 0,

  // For each item that played, the time from its creation.
  latencies: List<Duration> = [],
  changes_in_pauses: Int = 0,
  changes_in_phrases: Int = 0,
}

fn Report.note_played(edit self, item: Item<Frame>, previous: Item<Frame>?, now: Duration) {
  latency = now - item.created
  if previous is some(last) and @latencies.last() != latency {
    if item.created - last.created > 20ms * (item.sequence - last.sequence) {
      @changes_in_pauses += 1
    } else {
      @changes_in_phrases += 1
    }
  }

  @latencies.push(latency)
}

fn Report.loss(self) -> F64 { F64(@counts.late + @counts.skipped) / F64(@counts.received) }

fn Report.median_latency(self) -> Duration { @latencies.sorted()[@latencies.size / 2] }

// Plays a whole call, taking the times between ticks from the list in turn.
fn listen(packets: [Packet], settings: Settings, ticks: [Duration] = [20ms]) -> Report {
  var buffer = Buffer<Frame>.new(settings), report = Report {}
  var next = 0, tick = 0, now = 0s
  var previous: Item<Frame>? = none
  while next < packets.size or buffer.counts().waiting > 0 {
    while packets.get(next) is some(packet) and packet.arrived <= now {
      buffer.receive(packet.item, packet.arrived)
      if packet.ends_phrase { buffer.mark_pause(after: packet.item.sequence) }
      next += 1
    }

    match buffer.tick(now) {
      :play(item) | :skip(_, some(item)) => {
        report.note_played(item, previous, now)
        previous = item
      }
      :stretch => report.stretches += 1
      :skip(_, none) | :cover(_) => {}
    }

    now += ticks[tick % ticks.size]
    tick += 1
  }

  Report { ..report, counts: buffer.counts() }
}

test "a call meets its target loss, within a tick of the best fixed delay" {
  jitter = each(10ms, 30ms, 60ms)
  target_loss = each(0.01, 0.1)
  report = listen(simulate_call([Scene { length: 5m, jitter }], 1), Settings { target_loss })
  expect report.loss() <= target_loss

  // This is the network's base time, and the exponential distribution's quantile.
  best = 0.030 - target_loss.ln() * jitter.float_seconds()
  expect report.median_latency().float_seconds()
    <= best + (20ms + Settings {}.resolution).float_seconds()
}

test "the delay changes mostly in pauses, even where items are lost" {
  scene = Scene { length: 10m, jitter: each(30ms, 60ms), loss: each(0.0, 0.03) }
  report = listen(simulate_call([scene], 2), Settings {})
  expect report.changes_in_pauses > 2 * report.changes_in_phrases
}

test "a stall in every half minute loses nothing" {
  scenes = List.filled(6, Scene { length: 30s, jitter: 1ms, stall: 300ms, has_pauses: false })
  report = listen(simulate_call(scenes, 3), Settings {})
  expect report.counts.late == 0 and report.median_latency() <= 60ms
}

test "a stall every two seconds is learned" {
  scenes = List.filled(60, Scene { length: 2s, jitter: 1ms, stall: 200ms, has_pauses: false })
  report = listen(simulate_call(scenes, 3), Settings { target_loss: 0.005 })
  expect report.loss() <= 0.005 and report.median_latency() == 240ms
}

const music = Scene { length: 200s, jitter: 1ms, has_pauses: false }

// One part in a thousand is ten of the music's 10,000 items.
test "a player that runs slow skips just enough" {
  report = listen(simulate_call([music], 4), Settings { initial_lateness: 10ms }, [20_020us])
  expect 9 <= report.counts.skipped <= 11 and report.stretches == 0
}

test "a player that runs fast stretches just enough" {
  report = listen(simulate_call([music], 4), Settings { min_delay: 60ms }, [19_980us])
  expect 9 <= report.stretches <= 11 and report.counts.played == 10_000
}

test "uneven ticks don't cause stretches or skips over and over" {
  ticks: List<Duration> = each([17ms, 24ms, 19ms], [0ms, 40ms])
  report = listen(simulate_call([music], 5), Settings { min_delay: 60ms }, ticks)
  expect report.stretches <= 1 and report.counts.played == 10_000
}
