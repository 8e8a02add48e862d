// Spikes that come back, with pauses or calm items between them.

import playout { Buffer, Item, Settings }
import random
import ../support/script { Arrival, Script }
import ../support/traffic { pick }

// Item n is made at 20n plus the pauses before it, and `arrival` is given n and that time.
fn stream(count: Size, pauses: fn(Int) -> Int, arrival: fn(Int, Int) -> Int) -> List<Arrival> {
  List.filled_by(count, sequence => {
    created = 20 * sequence + pauses(sequence)
    Arrival { sequence, created, arrived: arrival(sequence, created) }
  })
}

// Holds the lasting delay to this from item 100 on, and returns how many of those items played.
fn play_with_lasting_delay(arrivals: [Arrival], lasting_delay: Duration) -> Int {
  var script = Script(arrivals), played = 0
  while not script.is_over() {
    has_begun = script.now >= arrivals[100].arrived
    if script.tick() is :play(item) | :skip(_, some(item)) and item.sequence >= 100 { played += 1 }
    if has_begun { expect script.buffer.lasting_delay() == lasting_delay }
  }

  played
}

test "a cursor that moves for half a second in every 15 learns its jitter" {
  arrivals = stream(500, n => 15_000 * (n / 25), (n, created) => created + 200 * (n % 2))
  expect play_with_lasting_delay(arrivals, 200ms) == 400
}

test "a third spike only begins after a calm run" {
  (last, is_spike) = each((699, false), (700, true))
  arrivals = stream(
    last + 1,
    n => 15_000 * min(n / 100, 2),
    (n, created) => if [99, 199, last].has(n) { created + 100 } else { created },
  )

  // A copy neither counts in the run, if it's on time, nor breaks it, if it's late.
  lags: List<Int> = each([], [0], [300])
  copies = lags.map(lag => Arrival { ..arrivals[400], arrived: arrivals[400].arrived + lag })
  var script = Script(arrivals + copies)
  for (sequence, expected) in [(99, true), (199, true), (last, is_spike)] {
    arrived = arrivals[sequence].arrived
    while script.now <= arrived { _ = script.tick() }
    expect script.buffer.is_in_spike(1ms * arrived) == expected
  }
}

test "two stalls with only a pause between them leave the lasting delay alone" {
  arrivals = stream(
    2000,
    n => 60_000 * (n / 1000),
    (n, created) => match n {
      985..=999 => 20_000
      1000..=1014 => 80_300
      else => created
    },
  )
  _ = play_with_lasting_delay(arrivals, 0ms)
}

test "a stall in every 11 seconds leaves the lasting delay alone" {
  arrivals = stream(
    6000,
    _ => 0,
    (_, created) => {
      if created < 11_000 { created } else { max(created, created / 11_000 * 11_000 + 300) }
    },
  )
  _ = play_with_lasting_delay(arrivals, 0ms)
}

test "jitter that keeps coming back is learned, however long the pauses" (seed: Int) {
  var rng = random.new(seed)
  drawn = traffic.draw_settings(edit rng)

  // Every second item is late. These make that too many to lose, and too close to be isolated.
  settings = Settings {
    ..drawn,
    target_loss: min(drawn.target_loss, 0.1),
    memory: max(drawn.memory, 30),
    spike_spacing: max(drawn.spike_spacing, drawn.interval * 15),
  }

  Settings { interval, max_delay, spike_length, spike_spacing, .. } = settings
  jitter = 1us * rng.below(max_delay.micros() + 1)
  burst = pick(edit rng, [1, 2, 5, 12, 25])
  pauses = [spike_spacing, spike_spacing + max_delay, 1h, spike_length, 0s]
  kinds = pick(edit rng, [3, 5])
  var arrivals = List<(Duration, Int, Duration)>(), sent = 0s
  for sequence in 0..300 {
    arrivals.push((sent + jitter * (sequence % 2), sequence, sent))
    sent += interval
      + if (sequence + 1) % burst == 0 { pick(edit rng, pauses[..kinds]) } else { 0s }
  }

  // Long silences hide some lateness until a prompt item comes, so the jitter is on top of that.
  var buffer = Buffer<Int>.new(settings), last_arrival = 0s, unseen = 0s
  for (arrived, sequence, created) in arrivals.sorted() {
    if arrived - last_arrival > 1s { unseen += (arrived - last_arrival) / 10_000 }
    if sequence % 2 == 0 { unseen = 0s }
    last_arrival = arrived
    buffer.receive(Item { sequence, created: created - unseen, value: 0 }, arrived)
    if sequence >= 150 { expect buffer.lasting_delay() >= jitter }
  }
}
