// Spikes that come back, with pauses or calm items between them.

import playout { Buffer, Item, Settings }
import random
import ../support/arrivals { Arrival }
import ../support/player { Player }
import ../support/traffic { pick }

// Item n is made at 20n ms plus the pauses before it, and `arrival` is given n and that time.
fn stream(
  count: Size,
  pauses: fn(Int) -> Duration,
  arrival: fn(Int, Duration) -> Duration,
) -> List<Arrival> {
  List.filled_by(count, sequence => {
    created = 20ms * sequence + pauses(sequence)
    Arrival { sequence, created, arrived: arrival(sequence, created) }
  })
}

// Holds the lasting delay to this from item 100 on, and returns how many of those items played.
fn play_with_lasting_delay(arrivals: [Arrival], lasting_delay: Duration) -> Int {
  var player = Player(arrivals), played = 0
  while not player.is_over() {
    has_begun = player.now >= arrivals[100].arrived
    if player.tick() is :play(item) | :skip(_, some(item)) and item.sequence >= 100 { played += 1 }
    if has_begun { expect player.buffer.lasting_delay() == lasting_delay }
  }

  played
}

test "a cursor that moves for half a second in every 15 learns its jitter" {
  arrivals = stream(500, n => 15s * (n / 25), (n, created) => created + 200ms * (n % 2))
  expect play_with_lasting_delay(arrivals, 200ms) == 400
}

test "a third spike only begins after a calm run" {
  (last, is_spike) = each((699, false), (700, true))
  arrivals = stream(
    last + 1,
    n => 15s * min(n / 100, 2),
    (n, created) => if [99, 199, last].has(n) { created + 100ms } else { created },
  )

  // A copy neither counts in the run, if it's on time, nor breaks it, if it's late.
  lags: List<Duration> = each([], [0ms], [300ms])
  copies = lags.map(lag => Arrival { ..arrivals[400], arrived: arrivals[400].arrived + lag })
  var player = Player(arrivals + copies)
  for (sequence, expected) in [(99, true), (199, true), (last, is_spike)] {
    arrived = arrivals[sequence].arrived
    player.run_to(arrived)
    expect player.buffer.is_in_spike(arrived) == expected
  }
}

test "two stalls with only a pause between them leave the lasting delay alone" {
  arrivals = stream(
    2000,
    n => 1m * (n / 1000),
    (n, created) => match n {
      985..=999 => 20s
      1000..=1014 => 80_300ms
      else => created
    },
  )
  _ = play_with_lasting_delay(arrivals, 0ms)
}

test "a stall in every 11 seconds leaves the lasting delay alone" {
  arrivals = stream(
    6000,
    _ => 0s,
    (_, created) => {
      if created < 11s { created } else { max(created, created.round_down(11s) + 300ms) }
    },
  )
  _ = play_with_lasting_delay(arrivals, 0ms)
}

test "jitter that keeps coming back is learned, however long the pauses" (seed: Int) {
  var rng = random.new(seed)
  drawn = traffic.draw_settings(edit rng)

  // Every second item is late. These make that too many to lose, and too close to be isolated.
  settings = Settings {
    ..drawn,
    target_loss: min(drawn.target_loss, 0.1),
    memory: max(drawn.memory, 30),
    spike_spacing: max(drawn.spike_spacing, drawn.interval * 15),
  }

  Settings { interval, max_delay, spike_length, spike_spacing, .. } = settings
  jitter = 1us * rng.below(max_delay.micros() + 1)
  burst = pick(edit rng, [1, 2, 5, 12, 25])
  pauses = [spike_spacing, spike_spacing + max_delay, 1h, spike_length, 0s]
  kinds = pick(edit rng, [3, 5])
  var arrivals = List<Arrival>(), sent = 0s
  for sequence in 0..300 {
    arrivals.push(Arrival { sequence, created: sent, arrived: sent + jitter * (sequence % 2) })
    sent += interval
      + if (sequence + 1) % burst == 0 { pick(edit rng, pauses[..kinds]) } else { 0s }
  }

  // Long silences hide some lateness until a prompt item comes, so the jitter is on top of that.
  var buffer = Buffer<Int>.new(settings), last_arrival = 0s, unseen = 0s
  for arrival in arrivals.sorted_by(each => each.arrived) {
    Arrival { sequence, created, arrived } = arrival
    if arrived - last_arrival > 1s { unseen += (arrived - last_arrival) / 10_000 }
    if sequence % 2 == 0 { unseen = 0s }
    last_arrival = arrived
    buffer.receive(Item { sequence, created: created - unseen, value: 0 }, arrived)
    if sequence >= 150 { expect buffer.lasting_delay() >= jitter }
  }
}
