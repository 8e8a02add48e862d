// Sparse streams, whose clocks have time to drift apart between two items.

import playout { Counts }
import ./player { Times, play }
import ./script { Script, spurt }

test "a long silence makes the recent trips slower, and one of a second doesn't" {
  (created, plays, delay) = each((599_980, 600_100, 60ms), (980, 1080, 100ms))
  var script = Script(spurt([0; 5]) + spurt([100], 5, created))
  script.run_to(plays - 20)
  expect script.ticks(1) == "5" and script.buffer.delay() == delay
}

// A burst each minute, whose odd items take longer. The receiver's clock gains parts in a million.
fn bursts(count: Size, size: Size, jitter: Duration, gain: Int) -> List<Times> {
  List.filled_by(count * size, n => {
    created = 1m * (n / size) + 20ms * (n % size)
    arrived = created + jitter * (n % size % 2)
    Times { created, arrived: arrived + arrived * gain / 1_000_000 }
  })
}

test "five items a minute lose no more to drift than they do with true clocks" {
  outcome = play(bursts(300, 5, jitter: 200ms, gain: 50))
  expect outcome.counts.late <= 6 and outcome.counts.skipped == 0
  expect outcome.longest_lasting_delay <= 210ms
}

test "a drift of 100 parts in a million costs a cursor nothing" {
  outcome = play(bursts(240, 25, jitter: 40ms, gain: 100))
  expect outcome.counts == Counts { received: 6000, played: 6000 }
  expect outcome.longest_lasting_delay == 60ms
}
