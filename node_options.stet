// The options that a node is made with.

import ./batches { BatchSize }
import ./messages { MessageLimit, Sender }
import ./outbox { ResendWait }
import ./shares { FreshWeight, NodeId, RunNumber }

pub data Options {
  // The weight of a new object or forwarder. The default can be halved 31 times.
  fresh_weight: FreshWeight = 1 << 31,

  // The most returns in one message. With 1, each return goes at once in a message of its own. A
  // batch goes with fewer if another could take it over `max_message_bytes`.
  batch_size: BatchSize = 64,

  // Nodes that work together have the same number, and refuse what comes from a run with another.
  run: RunNumber = 0,

  // With a wait, a node keeps each message until it's acknowledged, and first resends it after this
  // many ticks. With none, it never resends.
  resend_wait: ResendWait? = none,

  // With a limit, a node makes no message that's larger, though it accepts larger ones from others.
  max_message_bytes: MessageLimit? = none,
}

// The run is left out if it's 0, as it is in an ObjectId, and so is a wait or a limit that's none.
Options is Shown {
  fn text(self) -> Text {
    run = if @run == 0 { "" } else { ", run: {@run}" }
    wait = if @resend_wait is some(ticks) { ", resend_wait: {ticks}" } else { "" }
    limit = if @max_message_bytes is some(most) { ", max_message_bytes: {most}" } else { "" }
    "Options \{ fresh_weight: {@fresh_weight}, batch_size: {@batch_size}{run}{wait}{limit} }"
  }
}

internal fn Options.sender(self, node: NodeId) -> Sender {
  Sender { node, run: @run, resends: @resend_wait is not none }
}
