// Compares the counts in sizes.stet with what `encode` really writes.

import ./ledger { Handle }

const most = u32.max_value()
const widest_sender = Sender { node: most, run: most, resends: true }
const widest_handle = Handle { slot: most, generation: most }

// A number under 24 takes one byte, and the widest takes nine.
const widest_number = 1 << 56
const saved_by_small_number = 9 - 1

// A field's name takes two bytes, and a case takes one more than its name.
const name_size = 2
const case_size = name_size + 1

// A message whose nodes, run and number take as many bytes as they can.
fn widest_message(take body: Body) -> Message { widest_sender.message(most, widest_number, body) }

test "a reference whose numbers are all the widest takes just the bytes that are allowed for it" {
  object = ObjectId { owner: most, handle: widest_handle, run: most }
  forwarder = Account { node: most, kind: :forwarder, handle: widest_handle }
  reference = widest_message(:reference(object, Share { account: forwarder, weight: most }))
  expect reference.encode().size == reference_size
}

test "a batch whose numbers are all the widest has bytes to spare only in its count" {
  object = Account { node: most, kind: :object, handle: widest_handle }
  one = Return { account: object, amount: Int.max_value() }
  size = return_size(one.account, one.amount)
  expect size == 39  // README.md gives this.

  batch = widest_message(:returns([one, one]))
  expect batch.encode().size == overhead_size - saved_by_small_number + 2 * size
}

test "an acknowledgement of the widest spans has bytes to spare for the widest count" {
  span = Span { first: widest_number, count: widest_number, bits: u64.max_value() }
  expect span_size(span) == 3 * 9

  // Its count and its number are small, and it has no `kept` case around it. But its list has one
  // more name than a batch's, since a span has three fields to a return's two.
  spare = 2 * saved_by_small_number + case_size - name_size
  acknowledgement = widest_sender.acknowledgement(most, [span, span])
  expect acknowledgement.encode().size == overhead_size - spare + 2 * span_size(span)
  expect spare >= saved_by_small_number
}
