// One run of RTP packets from one sender: which packets fit it, and the plain buffer that they go
// in.

import ./playout { Action, Buffer, Item, Receipt, ValidSettings }
import ./unwrapping { ClockRate, Header, Place }

// How far a packet may be from its stream's highest. A trip may differ by the maximum delay as
// well.
const max_number_jump = 100
const max_trip_change = 10s

pub data Packet<T: Owned> {
  source: u32,
  number: u16,
  timestamp: u32,

  // RTP's marker bit, which says that this is the first packet after a pause.
  marker: Bool = false,
  value: T,

  // When it arrived, on the clock that the ticks go by.
  arrived: Duration,

  // RTP has no bit for this. Set it if you can tell, and the pause isn't concealed at all.
  is_last_before_pause: Bool = false,
}

internal fn Packet.header(self) -> Header {
  Header { source: @source, number: @number, timestamp: @timestamp, arrived: @arrived }
}

pub type Stream<T: Owned> {
  pub readonly buffer: Buffer<Packet<T>>,
  pub readonly rate: ClockRate,

  // The first packet that came with the highest number, or none before any has come.
  pub readonly highest: Place? = none,
}
  claim if @highest is some(highest) { highest.sequence >= 0 }

pub fn Stream.new(settings: ValidSettings, rate: ClockRate) -> Stream<T> {
  Stream { buffer: Buffer.empty(settings), rate }
}

// Where a packet falls in this stream, or none if it doesn't fit. Any packet can be the first.
pub fn Stream.place_of(self, header: Header) -> Place? {
  claim if @highest is some(highest) {
    if highest.unwrap(header, @rate) is some(place)
        and is_near(place, highest, @buffer.settings().max_delay) {
      result == place
    } else {
      result is none
    }
  } else {
    result == Place { header, sequence: header.number, elapsed: 0, created: 0s }
  }

  highest = @highest else return Place.first(header)
  if header.source != highest.header.source { return none }
  place = try highest.unwrap(header, @rate)
  trip_change = (header.arrived - highest.header.arrived) - (place.created - highest.created)
  if trip_change.abs() > max_trip_change + @buffer.settings().max_delay { return none }

  is_in_line = if place.sequence > highest.sequence {
    place.sequence - highest.sequence <= max_number_jump
  } else {
    place.elapsed <= highest.elapsed
  }

  if is_in_line { place } else { none }
}

// Whether a packet at this place would raise the highest number.
pub fn Stream.is_raised_by(self, place: Place) -> Bool {
  if @highest is some(highest) { place.sequence > highest.sequence } else { true }
}

pub fn Stream.receive(edit self, take packet: Packet<T>, place: Place) -> Receipt {
  proved require @place_of(packet.header()) == place
  claim @highest
    == if old @highest is some(was) and was.sequence >= place.sequence { was } else { place }

  Place { sequence, created, .. } = place
  if @is_raised_by(place) { @highest = place }
  if packet.marker { @buffer.mark_pause(after: sequence - 1) }
  if packet.is_last_before_pause { @buffer.mark_pause(after: sequence) }
  arrived = packet.arrived
  @buffer.receive(Item { sequence, created, value: packet }, arrived)
}

pub fn Stream.tick(edit self, now: Duration) -> Action<Packet<T>> { @buffer.tick(now) }

pub fn Stream.restart(edit self) -> List<Item<Packet<T>>> { @buffer.restart() }

spec fn is_near(place: Place, highest: Place, max_delay: Duration) -> Bool {
  trip_change = (place.header.arrived - highest.header.arrived) - (place.created - highest.created)
  step = place.sequence - highest.sequence
  place.header.source == highest.header.source
    and -(10s + max_delay) <= trip_change <= 10s + max_delay
    and (1 <= step <= 100 or (step <= 0 and place.elapsed <= highest.elapsed))
}

// The two have the same clock rate and settings.
pub spec fn Stream.is_set_like(self, other: Stream<T>) -> Bool {
  @rate == other.rate and identical(@buffer.settings(), other.buffer.settings())
}
