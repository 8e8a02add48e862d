// Items that arrive after a tick has covered their turn.

import playout { Counts, Settings }
import ../support/player { Times, play }
import ../support/script { Script, spurt }

test "ticks that come a little fast lose nothing that the lasting delay covers" {
  items = List.filled_by(6000, n => {
    created = 1s * n / 60
    Times { created, arrived: created + 10ms * (7 * n % 5) }
  })

  outcome = play(items, Settings { interval: each(16ms, 16_667us) }, step: 16ms)
  expect outcome.counts == Counts { received: 6000, played: 6000 }
}

test "an item that's later than the lasting delay still loses its turn" {
  var script = Script(spurt([0; 400]) + spurt([30], 400, 8000) + spurt([0; 99], 401, 8020))
  script.run_to(8020)
  expect script.buffer.lasting_delay() == 0ms
  expect script.ticks(1) == "401" and script.buffer.counts().late == 1
}

test "an item that's just within the lasting delay plays, and the delay grows to fit it" {
  (trip, said, delay) = each((60, "2 3", 70ms), (61, "3 ?", 50ms))
  var script = Script(spurt([0, 0, trip, 0]))
  expect script.ticks(4) == ". . . 0"

  // The ticks fall early from here, so item 1 plays with less than the lasting delay of 60 ms.
  script.now = 70
  expect script.ticks(2) == "1 ?"
  expect script.ticks(2) == said and script.buffer.delay() == delay
}
