// A stream of strangers that gets no ticks yet, and what's needed to judge whether it may take
// over.

import ./playout { Receipt, ValidSettings }
import ./stream { Packet, Stream }
import ./unwrapping { ClockRate, Place }

pub type Newcomer<T: Owned> {
  pub readonly stream: Stream<T>,

  // These go by every packet that has joined. The buffer's counts wouldn't do, since a small one
  // forgets numbers, and then takes a copy for a new packet.
  pub readonly lowest: Int? = none,
  pub readonly has_three_numbers: Bool = false,

  // The different numbers that have joined.
  pub readonly numbers: ProofOnly<List<Int>> = proof_only([]),
}
  claim @has_three_numbers == (@numbers.size >= 3)
  claim if @lowest is some(lowest) {
    @stream.highest is some(highest)
      and @numbers.has(lowest)
      and @numbers.has(highest.sequence)
      and (every number in @numbers { lowest <= number <= highest.sequence })
      and (@numbers.size == 1) == (lowest == highest.sequence)
  } else {
    @stream.highest is none and @numbers.size == 0
  }

pub fn Newcomer.new(settings: ValidSettings, rate: ClockRate) -> Newcomer<T> {
  Newcomer { stream: Stream.new(settings, rate) }
}

pub fn Newcomer.receive(edit self, take packet: Packet<T>, place: Place) -> Receipt {
  proved require @stream.place_of(packet.header()) == place
  claim @numbers == (old self).numbers_with(place.sequence)

  sequence = place.sequence
  @numbers = proof_only(@numbers_with(sequence))

  // Until there's a third number, the lowest and the highest are the only ones.
  if @lowest is some(lowest) and @stream.highest is some(highest) and lowest < highest.sequence {
    if sequence != lowest and sequence != highest.sequence { @has_three_numbers = true }
  }

  @lowest = min(@lowest else sequence, sequence)
  @stream.receive(packet, place)
}

pub fn Newcomer.into_stream(take self) -> Stream<T> { take @stream }

pub spec fn Newcomer.numbers_with(self, sequence: Int) -> [Int] {
  if @numbers.has(sequence) { @numbers } else { @numbers + [sequence] }
}
