// A buffer's calls and answers as data, so that tests can list and compare them.

import playout { Action, Buffer, Item, Receipt }

pub type Call = receive(Item<Int>, Duration) | mark_pause(Int) | tick(Duration) | restart
pub type Answer = receipt(Receipt) | action(Action<Int>) | handed_back(List<Item<Int>>) | nothing
pub data Timed { time: Duration, call: Call }

pub fn Call.make(self, edit buffer: Buffer<Int>) -> Answer {
  match self {
    :receive(item, arrived) => :receipt(buffer.receive(item, arrived))
    :tick(now) => :action(buffer.tick(now))
    :restart => :handed_back(buffer.restart())
    :mark_pause(after) => {
      buffer.mark_pause(after)
      :nothing
    }
  }
}
