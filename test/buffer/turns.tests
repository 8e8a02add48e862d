// Items that arrive after a tick has covered their turn.

import playout { Counts, Settings }
import ../support/arrivals { Arrival, spurt }
import ../support/player { Player }

test "ticks that come a little fast lose nothing that the lasting delay covers" {
  arrivals = List.filled_by(6000, n => {
    created = 1s * n / 60
    Arrival { sequence: n, created, arrived: created + 10ms * (7 * n % 5) }
  })

  var player = Player(arrivals, Settings { interval: each(16ms, 16_667us) }, steps: [16ms])
  player.run_to_end()
  expect player.buffer.counts() == Counts { received: 6000, played: 6000 }
}

test "an item that's later than the lasting delay still loses its turn" {
  var player = Player(spurt([0; 400]) + spurt([30], 400, 8000) + spurt([0; 99], 401, 8020))
  player.run_to(8020ms)
  expect player.buffer.lasting_delay() == 0ms
  expect player.ticks(1) == "401" and player.buffer.counts().late == 1
}

test "an item that's just within the lasting delay plays, and the delay grows to fit it" {
  (trip, said, delay) = each((60, "2 3", 70ms), (61, "3 ?", 50ms))
  var player = Player(spurt([0, 0, trip, 0]))
  expect player.ticks(4) == ". . . 0"

  // The ticks fall early from here, so item 1 plays with less than the lasting delay of 60 ms.
  player.now = 70ms
  expect player.ticks(2) == "1 ?"
  expect player.ticks(2) == said and player.buffer.delay() == delay
}
