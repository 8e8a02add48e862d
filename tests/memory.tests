// The shortest memory that can still learn.

import playout { Buffer, InvalidSettings, Settings }
import playout/rtp { Receiver }

test "a memory of 1 is refused, and one of 2 is accepted" {
  expect Buffer<Int>.new(Settings { memory: 1 }) fails InvalidSettings.memory
  expect Receiver<Int>.new(8000, Settings { memory: 1 }) fails InvalidSettings.memory
  expect "{InvalidSettings.memory}" == "memory must be from 2 to 100,000 items"
  expect Buffer<Int>.new(Settings { memory: 2 }).settings().memory == 2
  expect Receiver<Int>.new(8000, Settings { memory: 2 }).settings().memory == 2
}
