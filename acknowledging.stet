// Tells a peer which of its messages have arrived. Its acknowledgements must cover no message that
// hasn't, or the peer would stop resending it. Together they must cover every message that has, or
// the peer would resend it forever.

import ./messages { Message, MessageLimit, Sender, spans_that_fit }
import ./receipts { Receipts, Sequence, covers }
import ./shares { NodeId }

spec fn covers_only_received(one: Message, received: Receipts) -> Bool {
  every sequence: Sequence {
    if one.acknowledges(sequence) { received.has(sequence) }
  }
}

// With no limit, one of the peer's acknowledgements has to do this alone.
pub spec fn cover_all_received(
  made: [Message],
  received: Receipts,
  to: NodeId,
  limit: MessageLimit?,
) -> Bool {
  if limit is none {
    any one in made {
      one.to == to
        and every sequence: Sequence { one.acknowledges(sequence) == received.has(sequence) }
    }
  } else {
    every sequence: Sequence {
      if received.has(sequence) {
        any one in made { one.to == to and one.acknowledges(sequence) }
      }
    }
  }
}

// Acknowledges all that has arrived, in as many messages as the limit calls for. A span says which
// messages it's about, so each of those can be read without the others.
pub fn acknowledge(
  received: Receipts,
  sender: Sender,
  to: NodeId,
  limit: MessageLimit?,
  edit made: Deque<Message>,
) {
  spec before = (old made).items()

  claim made.size >= before.size and made.items()[..before.size] == before
  claim limit is not none or made.size == before.size + 1
  claim cover_all_received(made.items(), received, to, limit)
  claim every one in made.items()[before.size..] { covers_only_received(one, received) }
  claim every one in made.items()[before.size..] {
    one.is_acknowledgement_from(sender) and one.to == to and one.fits(limit)
  }

  summary = received.summary()
  most = limit else {
    made.push_back(sender.acknowledgement(to, summary))
    return
  }

  var start = 0
  while start < summary.size {
    decreases summary.size - start
    invariant 0 <= start <= summary.size
    invariant made.size >= before.size and made.items()[..before.size] == before
    invariant every one in made.items()[before.size..] { covers_only_received(one, received) }
    invariant every one in made.items()[before.size..] {
      one.is_acknowledgement_from(sender) and one.to == to and one.fits(limit)
    }

    invariant every sequence: Sequence {
      if covers(summary[..start], sequence) {
        any one in made.items() { one.to == to and one.acknowledges(sequence) }
      }
    }

    end = start + spans_that_fit(summary[start..], most)
    made.push_back(sender.acknowledgement(to, copy summary[start..end]))
    start = end
  }
}
