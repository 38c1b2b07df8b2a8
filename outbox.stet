// The messages that a node has handed over and that haven't been acknowledged, and when each is due
// to be handed over again.

import ./messages { Message }
import ./receipts { Receipts, Sequence, Span, covers }
import ./shares { NodeId }

// The ticks from handing a message over to its first resend.
pub type ResendWait = u16 where it >= 1

// The wait doubles with each resend, up to this many times the first.
const max_backoff = 8

// When to resend a message, and the length of the wait that ends then.
data ResendTimer { due: Size, to: NodeId, sequence: Sequence, wait: Size }

fn is_earlier(a: ResendTimer, b: ResendTimer) -> Bool {
  (a.due, a.to, a.sequence) < (b.due, b.to, b.sequence)
}

// What's kept for one other node.
type Peer {
  messages: Map<Sequence, Message> = Map(),

  // These two let an acknowledgement be read without visiting each message that's kept.
  acknowledged: Receipts = Receipts.new(),
  end: Sequence = 0,  // Every message that has been kept has a lower number.
}
  // So an acknowledgement overlooks none of them.
  claim every sequence, _ in @messages { sequence < @end and not @acknowledged.has(sequence) }

pub type Outbox {
  pub readonly first_wait: ResendWait?,
  pub readonly now: Size = 0,
  pub readonly size: Size = 0,
  peers: Map<NodeId, Peer> = Map(),

  // Each message has one timer, which is only set again when its resend is taken. A forgotten
  // message's is dropped when it comes to the top, so the top one always has a message.
  resend_timers: Heap<ResendTimer> = Heap(),
}
  claim @size == @peers.values().sum(peer => peer.messages.size)
  claim is_heap(@resend_timers.items(), is_earlier)

  // It never gives up on a message, or waits longer than it should.
  claim every to: NodeId {
    every sequence: Sequence {
      if @get(to, sequence) is some(message) {
        message.to == to
          and message.sequence == sequence
          and @first_wait is not none
          and @is_due_by(to, sequence, @now + @longest_wait())
      }
    }
  }

pub fn Outbox.new(first_wait: ResendWait?) -> Outbox { Outbox { first_wait } }

// The message that's kept for a node under this number.
pub spec fn Outbox.get(self, to: NodeId, sequence: Sequence) -> Message? {
  @peers.get(to)?.messages.get(sequence)
}

pub spec fn Outbox.longest_wait(self) -> Int {
  if @first_wait is some(wait) { 8 * wait } else { 0 }
}

pub spec fn Outbox.is_due_by(self, to: NodeId, sequence: Sequence, tick: Int) -> Bool {
  any timer in @resend_timers.items() {
    timer.to == to and timer.sequence == sequence and timer.due <= tick
  }
}

// Whether this many ticks have passed, and nothing else has changed.
pub spec fn Outbox.is_later_by(self, before: Outbox, ticks: Int) -> Bool {
  @now == before.now + ticks and identical(self, Outbox { ..before, now: @now })
}

pub spec fn Outbox.has_same_messages(self, before: Outbox) -> Bool {
  every to: NodeId {
    every sequence: Sequence { @get(to, sequence) == before.get(to, sequence) }
  }
}

// Whether it keeps what it did before, and this message too if that asks to be acknowledged.
pub spec fn Outbox.has_only_gained(self, before: Outbox, message: Message) -> Bool {
  every to: NodeId {
    every sequence: Sequence {
      is_new = message.is_kept and to == message.to and sequence == message.sequence
      @get(to, sequence) == if is_new { some(message) } else { before.get(to, sequence) }
    }
  }
}

// Whether it keeps what it did before, except for just what this acknowledgement covers.
pub spec fn Outbox.has_only_lost(self, before: Outbox, from: NodeId, summary: [Span]) -> Bool {
  every to: NodeId {
    every sequence: Sequence {
      @get(to, sequence)
        == if to == from and covers(summary, sequence) { none } else { before.get(to, sequence) }
    }
  }
}

pub fn Outbox.size_for(self, to: NodeId) -> Size { @peers.get(to)?.messages.size else 0 }

pub fn Outbox.advance_to(edit self, now: Size) {
  require now >= @now

  claim identical(self, Outbox { ..old self, now })

  @now = now
}

// Keeps a message that's being handed over for the first time, if there's a resend wait.
pub fn Outbox.keep(edit self, message: Message) {
  require message.is_kept == (@first_wait is not none)

  claim @has_only_gained(old self, message) and @size == old @size + Int(message.is_kept)

  wait = @first_wait else return
  timer = ResendTimer { due: @now + wait, to: message.to, sequence: message.sequence, wait }
  edit peer = @peers.get_or_insert_by(timer.to, () => Peer {})
  if peer.messages.has(timer.sequence) or peer.acknowledged.has(timer.sequence) {
    panic("a number is given to only one message")
  }

  peer.messages[timer.sequence] = message
  peer.end = max(peer.end, timer.sequence + 1)
  @size += 1
  @resend_timers.push(timer, is_earlier)
}

// Forgets the messages that a node says it has accepted.
pub fn Outbox.forget(edit self, to: NodeId, summary: [Span]) {
  claim @has_only_lost(old self, to, summary)

  edit peer = @peers.get(to) else return
  size_before = peer.messages.size
  peer.forget(summary)
  @size -= size_before - peer.messages.size
  drop_spent_timers(edit @resend_timers, @peers)
}

fn Peer.forget(edit self, summary: [Span]) {
  claim every sequence: Sequence {
    @messages.get(sequence)
      == if covers(summary, sequence) { none } else { (old @messages).get(sequence) }
  }

  news = @acknowledged.news_in(summary, @end)
  for at, next in news {
    invariant every sequence: Sequence {
      @messages.get(sequence)
        == if news[..at].has(sequence) { none } else { (old @messages).get(sequence) }
    }

    if @messages.swap_remove(next) is not none { @acknowledged.add(next) }
  }
}

fn drop_spent_timers(edit timers: Heap<ResendTimer>, peers: Map<NodeId, Peer>) {
  claim if is_heap((old timers).items(), is_earlier) { is_heap(timers.items(), is_earlier) }
  claim every timer in (old timers).items() {
    if peers.get(timer.to) is some(peer) and peer.messages.has(timer.sequence) {
      timers.items().has(timer)
    }
  }

  while timers.peek() is some(timer) and not peers[timer.to].messages.has(timer.sequence) {
    decreases timers.size

    timers.pop(is_earlier)
  }
}

// The tick at which the next resend is due.
pub fn Outbox.next_due(self) -> Size? { @resend_timers.peek()?.due }

// Returns a copy of the message that has been due for longest, and starts its next wait.
pub fn Outbox.next_resend(edit self) -> Message? {
  claim @has_same_messages(old self) and @size == old @size and @now == old @now
  claim if result is some(message) { @get(message.to, message.sequence) == message }

  // A message that's due stays due until it's handed over, and none is held back.
  claim every to: NodeId {
    every sequence: Sequence {
      if @get(to, sequence) is some(kept) and (old self).is_due_by(to, sequence, @now) {
        result is some(message) and (message == kept or @is_due_by(to, sequence, @now))
      }
    }
  }

  first_wait = try @first_wait
  timer = try @resend_timers.peek()
  if timer.due > @now { return none }

  wait = min(2 * timer.wait, max_backoff * Int(first_wait))
  next = ResendTimer { ..timer, due: @now + wait, wait }
  @resend_timers.replace_first(next, is_earlier)

  // This message has the new timer, and every other message still has its own.
  prove @resend_timers.items().has(next)
  prove every other in (old @resend_timers).items() {
    other == timer or @resend_timers.items().has(other)
  }

  drop_spent_timers(edit @resend_timers, @peers)
  prove next.due <= @now + @longest_wait()
  prove if @get(timer.to, timer.sequence) is not none { @resend_timers.items().has(next) }
  prove every other in (old @resend_timers).items() {
    if @get(other.to, other.sequence) is not none {
      other == timer or @resend_timers.items().has(other)
    }
  }

  prove every other in (old @resend_timers).items() {
    if @get(other.to, other.sequence) is not none and other.due <= @now + @longest_wait() {
      @is_due_by(other.to, other.sequence, @now + @longest_wait())
    }
  } by {
    cases other == timer
  }

  @peers[timer.to].messages[timer.sequence]
}
