# The RTP receiver

This page goes on from [README.md](../README.md#rtp), which has an example and explains the terms.

## The calls

| Call | What it does |
|-|-|
| `Receiver<T>.new(clock_rate, settings, concealment_limit)` | Makes a receiver. It fails with `InvalidSettings` as a buffer does, and with `InvalidRtpSettings` if the rate isn't from 1,000 to 1,000,000 Hz or the limit is negative. The limit is how long a gap is concealed, and is 100 ms by default. |
| `receive(packet)` | Says how the packet was counted. Pass on RTP's marker bit as `marker`, and set `is_last_before_pause` if you can tell. |
| `tick(now)`, `lasting_delay()`, `is_in_spike(now)`, `settings()` | As for a buffer, of the current stream. |
| `restart()` | Restarts the current stream's buffer, and returns its waiting packets, which aren't strays. It isn't a takeover, leaves the newcomer alone, and changes neither which packets fit nor how they unwrap. |
| `delay()`, `counts()` | As for a buffer, across all streams. |
| `strays()` | How many packets were waiting in a newcomer when it was dropped. They count as skipped, and no tick returns them. |
| `takeovers()` | How many times a newcomer has become the current stream. |

If a tick raises `takeovers()`, reset your decoder before you act on what that tick returned.

## The rules

Each stream is a new plain buffer, and the first packet begins the current one. Numbers and timestamps
unwrap to the values nearest those of the stream's highest-numbered packet, forward on a tie. A creation
time is rounded down to a microsecond, and that error doesn't build up.

A packet **fits** a stream if all of these hold against that highest packet:

- It has the same source.
- Its trip differs by at most 10 s plus the maximum delay.
- Its number is 1 to 100 higher, or else its number is no higher and its timestamp is no later.

A stranger joins the newcomer, which gets no ticks yet. If it doesn't fit there either, it drops the
newcomer and begins another. The newcomer is also dropped whenever the current stream's highest number rises.

The newcomer takes over at the start of a tick, if three different numbers have joined it and nothing of the
current stream is waiting. A packet that's numbered below all that it had then is late. A restart leaves the
newcomer alone, so one that takes over later still goes by what it measured before the restart.

RTP only marks a pause at its end. So once the ticks in a row that neither play nor stretch add up to the
concealment limit, the gap is called a pause, until something plays. That changes only its name.

## Limits

These rules guess, and here is where the guesses go wrong:

- **A second sender can take over in a pause,** or in any other gap, with just three packets. The first
  needs three to come back. The receiver doesn't check who's allowed to send.
- **Very old copies can take over too, and play again,** since order and playing once only hold within
  each stream. By default, that takes copies of three packets, over 10.5 s late or from an earlier stream.
- **A wrong packet that fits is believed.** Its number can make up to 100 others late, and its timestamp
  costs what [a jump of the clock](delay.md#when-the-senders-clock-jumps) does.
- **A new stream doesn't play until it has three numbers,** and by then its first packets may be over the
  maximum delay. Two new senders that take turns keep dropping each other, and neither plays.
- **A new stream learns its delay afresh,** from `initial_lateness`, which may be higher than the lasting
  delay was. It inherits nothing, even from the same source. Losing 100 packets in a row begins one, and
  so does a pause of over half the timestamps' cycle: three days at 8,000 Hz, and 36 minutes at 1,000,000.
- **A long loss is called a pause,** and the start of an unflagged pause is concealed.
- **Telephone keys pass for jitter.** A key's packets all repeat the timestamp of its first, so each looks
  later than the last, and the receiver isn't told a packet's kind. On a perfect network, four presses can
  skip over a dozen packets and raise the lasting delay to 100 ms. So **pass each such packet with the
  timestamp that voice made at that moment would have had**: at 8,000 Hz and 20 ms, 160 more than the packet
  before. If you need the key's own timestamp, keep it in the value.
