#!/bin/sh
# A program that makes every public call releases, with values that the package has never seen: they
# can't be copied, they hold floats, and they hold others of their own type.
. test/support/user.sh

expect_release \
  'waiting true 1 1 60ms 60ms false 20ms' 'waiting true 1 1 60ms 60ms false 20ms 0 0' <<'PROGRAM'
import media/playout { Buffer, Item }
import media/playout/rtp { Packet, Receiver }

unique type Frame { samples: [F32; 4] = [0.0; 4], note: Text? = none, parts: List<Frame> = [] }

fn use_buffer() {
  var buffer = Buffer<Frame>.new()
  buffer.receive(Item { sequence: 0, created: 0ms, value: Frame {} }, arrived: 0ms)
  receipt = buffer.receive(Item { sequence: 1, created: 20ms, value: Frame {} }, arrived: 20ms)
  buffer.mark_pause(after: 1)
  has_played = buffer.tick(60ms) is :play(_)
  calls = "{receipt} {has_played} {buffer.restart().size} {buffer.counts().played}"
  delays = "{buffer.delay() else 0s} {buffer.lasting_delay()} {buffer.is_in_spike(60ms)}"
  Console.print("{calls} {delays} {buffer.settings().interval}")
}

fn packet(number: u16) -> Packet<Frame> {
  Packet { source: 7, number, timestamp: 160 * u32(number), value: Frame {}, arrived: 20ms * number }
}

fn use_receiver() {
  var receiver = Receiver<Frame>.new(clock_rate: 8000)
  receiver.receive(packet(0))
  receipt = receiver.receive(packet(1))
  has_played = receiver.tick(60ms) is :play(_)
  calls = "{receipt} {has_played} {receiver.restart().size} {receiver.counts().played}"
  delays = "{receiver.delay() else 0s} {receiver.lasting_delay()} {receiver.is_in_spike(60ms)}"
  streams = "{receiver.strays()} {receiver.takeovers()}"
  Console.print("{calls} {delays} {receiver.settings().interval} {streams}")
}

fn main() {
  use_buffer()
  use_receiver()
}
PROGRAM
