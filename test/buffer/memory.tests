// The shortest memory that can still learn.

import playout { Buffer, InvalidSettings, Settings }
import playout/rtp { Receiver }
import ../support/arrivals { spurt }
import ../support/player { Player }

test "a memory of 1 is refused, and one of 2 is accepted" {
  expect Buffer<Int>.new(Settings { memory: 1 }) fails InvalidSettings.memory
  expect Receiver<Int>.new(8000, Settings { memory: 1 }) fails InvalidSettings.memory
  expect "{InvalidSettings.memory}" == "memory must be from 2 to 100,000 items"
  expect Buffer<Int>.new(Settings { memory: 2 }).settings().memory == 2
  expect Receiver<Int>.new(8000, Settings { memory: 2 }).settings().memory == 2
}

type Period = Int where 2 <= it <= 20
type Jitter = Int where 1 <= it <= 60

test "any memory that's accepted learns jitter" (period: Period, jitter: Jitter) {
  settings = Settings { memory: each(0, 1, 2, 3, 10, 100_000), initial_lateness: 0s }
  _ = Buffer<Int>.new(settings) catch :memory { return }
  trips = List.filled_by(200, n => some(if n % period == period - 1 { Int(jitter) } else { 0 }))
  var player = Player(spurt(trips), settings)
  player.run_to_end()
  expect player.longest_lasting_delay >= 1ms * jitter
}
