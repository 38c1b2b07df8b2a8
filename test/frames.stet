// Runs steady loads in README.md's loop for a lossy transport, which here carries no more than UDP
// does in one Ethernet frame.
import random
import weighted { Message, Node, Options }
import ./checks { confirm }

const frame_size = 1472
const framed = Options { resend_wait: 25, max_message_bytes: frame_size }

type Traffic {
  resends: Size = 0,
  most_kept: Size = 0,

  // The returns in each batch that wasn't the last of its tick.
  early_batches: List<Size> = [],
}

// Node 0 sends references to new objects, and node 1 drops each as it arrives.
fn run(options: Options, per_tick: Size, ticks: Size, loss: F64) -> Traffic {
  var nodes = List.filled_by(2, id => Node<Int>.new(u32(id), options))
  var outgoing = List<List<u8>>(), rng = random.new(1), traffic = Traffic {}
  var created = 0, is_freed = List.filled(per_tick * ticks, false)
  while created < is_freed.size
      or not outgoing.is_empty()
      or nodes.any(node => node.unacknowledged() > 0) {
    for _ in 0..min(per_tick, is_freed.size - created) {
      outgoing.push(nodes[0].pack(nodes[0].create(created), 1).encode())
      created += 1
    }

    traffic.most_kept = max(traffic.most_kept, nodes[0].unacknowledged())
    for wire in replace(edit outgoing, []) {
      confirm(wire.size <= frame_size, "a message of {wire.size} bytes fits in a frame")
      if rng.chance(loss) { continue }
      message = Message.decode(wire) else panic("intact bytes decode")
      edit node = nodes[message.to]
      arrived = node.receive(message) catch e { panic("{e}") }
      if take arrived is some(ref) { node.release(ref) }
    }

    var batches = List<Size>()
    for edit node in nodes {
      while node.next_freed() is some(freed) {
        confirm(not replace(edit is_freed[freed.value], true), "no object is freed twice")
      }

      node.tick()
      node.flush()
      while node.next_batch() is some(message) {
        if not message.is_acknowledgement() { batches.push(message.return_count()) }
        outgoing.push(message.encode())
      }

      while node.next_resend() is some(message) {
        traffic.resends += 1
        outgoing.push(message.encode())
      }
    }

    batches.pop()
    traffic.early_batches.append(batches)
  }

  confirm(not is_freed.has(false), "every object is freed")
  traffic
}

fn full_batches() {
  traffic = run(framed, per_tick: 100, ticks: 500, loss: 0.0)
  confirm(traffic.resends == 0, "nothing is resent")
  confirm(traffic.early_batches.all(returns => returns >= 20), "no batch is needlessly small")
}

fn many_gaps() {
  traffic = run(Options { ..framed, batch_size: 16 }, per_tick: 500, ticks: 4000, loss: 0.01)
  confirm(traffic.resends < 100_000, "{traffic.resends} resends are few")
  confirm(traffic.most_kept <= 10_000, "{traffic.most_kept} kept messages are few")
}

fn main() {
  full_batches()
  many_gaps()
}
