// Laws about several calls. They're only here for their proofs, and users can't import them.

part laws/buffer, laws/spikes, laws/receiver

import ./playout { Buffer, InvalidSettings, Item, Settings }
import ./rtp { Packet, Receiver }
import ./unwrapping { Place }
import ./waiting
