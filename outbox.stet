// The messages that a node has handed over and that haven't been acknowledged, and when each is due
// to be handed over again.

import ./post { Message }
import ./receipts { Receipts, Sequence, Span }
import ./shares { NodeId }

// The ticks from handing a message over to its first resend.
pub type ResendWait = u16 where it >= 1

// The wait doubles with each resend, up to this many times the first.
const max_backoff = 8

// When to resend a message, and how long a wait that ends.
data Timer { due: Size, to: NodeId, sequence: Sequence, wait: Size }

fn is_earlier(a: Timer, b: Timer) -> Bool { (a.due, a.to, a.sequence) < (b.due, b.to, b.sequence) }

// What's kept for one other node.
type Peer {
  messages: Map<Sequence, Message> = Map(),

  // These two let an acknowledgement be read without visiting each message that's kept.
  acknowledged: Receipts = Receipts.new(),
  end: Sequence = 0,  // Every message that has been kept has a lower number.
}

pub type Outbox {
  pub readonly now: Size = 0,
  pub readonly size: Size = 0,
  peers: Map<NodeId, Peer> = Map(),

  // Each message has one timer, which is only set again when its resend is taken. A forgotten
  // message's is dropped when it comes to the top, so the top one always has a message.
  timers: Heap<Timer> = Heap(),
}

pub fn Outbox.new() -> Outbox { Outbox {} }

pub fn Outbox.size_for(self, to: NodeId) -> Size { @peers.get(to)?.messages.size else 0 }

pub fn Outbox.advance_to(edit self, now: Size) {
  require now >= @now

  @now = now
}

// Keeps a message that's being handed over for the first time.
pub fn Outbox.keep(edit self, take message: Message, wait: ResendWait) {
  timer = Timer { due: @now + wait, to: message.to, sequence: message.sequence, wait }
  edit peer = @peers.get_or_insert_by(timer.to, () => Peer {})
  peer.messages[timer.sequence] = message
  peer.end = max(peer.end, timer.sequence + 1)
  @size += 1
  @timers.push(timer, is_earlier)
}

// Forgets the messages that a node says it has accepted.
pub fn Outbox.forget(edit self, to: NodeId, summary: [Span]) {
  edit peer = @peers.get(to) else return
  for sequence in peer.acknowledged.news_in(summary, peer.end) {
    if peer.messages.swap_remove(sequence) is not none {
      peer.acknowledged.add(sequence)
      @size -= 1
    }
  }

  drop_spent_timers(edit @timers, @peers)
}

fn drop_spent_timers(edit timers: Heap<Timer>, peers: Map<NodeId, Peer>) {
  while timers.peek() is some(timer) and not peers[timer.to].messages.has(timer.sequence) {
    decreases timers.size

    timers.pop(is_earlier)
  }
}

// The tick at which the next resend is due.
pub fn Outbox.next_due(self) -> Size? { @timers.peek()?.due }

// Returns a copy of the message that has been due for longest, and starts its next wait.
pub fn Outbox.next_resend(edit self, first_wait: ResendWait) -> Message? {
  timer = try @timers.peek()
  if timer.due > @now { return none }

  wait = min(2 * timer.wait, max_backoff * Int(first_wait))
  _ = @timers.replace_first(Timer { ..timer, due: @now + wait, wait }, is_earlier)
  drop_spent_timers(edit @timers, @peers)
  @peers[timer.to].messages[timer.sequence]
}
