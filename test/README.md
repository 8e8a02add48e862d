# The tests

These use only the package's public calls. A module's own tests sit beside it, as x.tests.

## Where a rule's tests are

| Subject | File |
|-|-|
| Any of the rules that must always hold, on drawn calls | buffer/rules.tests, rtp/rules.tests |
| Order, counts and the delay's bounds | buffer/playing.tests |
| Items whose turn a tick has covered | buffer/turns.tests |
| A faster trip that comes while items wait | buffer/backlogs.tests |
| Pauses, and marks with no pause behind them | buffer/pauses.tests, buffer/marks.tests |
| Stretches and skips | buffer/corrections.tests |
| One spike, one amid jitter, and spikes that come back | buffer/spikes.tests, buffer/isolation.tests, buffer/bursts.tests |
| The shortest `memory` | buffer/memory.tests |
| Silences and drift | buffer/drift.tests |
| Clock jumps, slower routes and fresh starts | buffer/clocks.tests, buffer/recovery.tests |
| Restarts | buffer/restarts.tests, rtp/restarts.tests |
| The loss and delay of a whole call | buffer/long_calls.tests |
| RTP's headers, strangers and strays | rtp/packets.tests |
| RTP's gaps and takeovers | rtp/gaps.tests, rtp/takeovers.tests |
| Every answer, against a slow model that shares no code with the package | models/ |
| That a user's program can be released | the scripts here, which `stet test --scripts` runs |

## What to build a new one on

The helpers are in support/, which has no tests.

| To | Use |
|-|-|
| Feed arrivals and ticks to a buffer | A `Player` (player.tests), with `spurt`, `steady` or your own list of `Arrival`s (arrivals.tests) |
| Feed packets and ticks to an RTP receiver | A `Wire` (wire.tests) |
| Try a rule under any settings, on a rough network | `draw_settings` and `draw_calls` (traffic.tests), and `Call.make` (calls.tests) |
| Model how lateness is measured | A `Meter` (meter.tests) |
| Release a program as a user would | `expect_release` (user.sh) |

Most examples need just two lines. Here item 1 is lost, and each word is a tick:

```stet
var player = Player(spurt([0, none, 0]))
expect player.ticks(6) == ". . . 0 ? 2"
```
