// Messages whose bytes are damaged on the way.

import weighted { FreshWeight, Message, Node, Options }
import ./helpers { decoded, flush_one }

fn with_bit_changed(intact: [u8], bit: Size) -> List<u8> {
  var damaged = copy intact
  damaged[bit / 8] ^= u8(1) << (bit % 8)
  damaged
}

fn bits_that_get_through(intact: [u8]) -> Size {
  bits = List.filled_by(intact.size * 8, bit => bit)
  bits.count(bit => Message.decode(with_bit_changed(intact, bit)) is not none)
}

// Returns the bytes that give nodes 1 and 2 half of a new object's weight each.
fn share_out(edit owner: Node<Text>) -> (List<u8>, List<u8>) {
  var ref = owner.create("map")
  second = owner.split(edit ref)
  (owner.pack(ref, 1).encode(), owner.pack(second, 2).encode())
}

test "a batch with a changed bit doesn't decode, and its intact copy counts once" {
  var owner = Node<Text>.new(0), ann = Node<Text>.new(1), bo = Node<Text>.new(2)
  (for_ann, for_bo) = share_out(edit owner)
  held = bo.receive(decoded(for_bo)) else panic("it arrives")
  ann.release(ann.receive(decoded(for_ann)) else panic("it arrives"))
  batch = flush_one(edit ann).encode()
  expect bits_that_get_through(batch) == 0

  for _ in 0..2 { _ = owner.receive(decoded(batch)) }
  expect owner.get(held.object) == "map" and owner.weight_of(held.object) == 1 << 30

  bo.release(held)
  _ = owner.receive(decoded(flush_one(edit bo).encode()))
  expect owner.next_freed()?.value == "map" and owner.next_freed() is none
}

test "a reference that's changed, cut short or added to doesn't decode" {
  var owner = Node<Text>.new(0), ann = Node<Text>.new(1)
  (intact, _) = share_out(edit owner)
  expect bits_that_get_through(intact) == 0
  for size in 0..intact.size { expect Message.decode(intact[..size]) is none }
  expect Message.decode(intact + [0]) is none and Message.decode(intact + intact) is none

  expect ann.receive(decoded(intact))?.weight() == 1 << 30
  expect ann.receive(decoded(intact)) is none
}

test "a full batch doesn't decode with any one byte replaced" {
  var owner = Node<Text>.new(0), ann = Node<Text>.new(1)
  for n in 0..64 {
    ann.release(ann.receive(owner.pack(owner.create("map {n}"), 1)) else panic("it arrives"))
  }

  intact = (ann.next_batch() else panic("a full batch needs no flush")).encode()
  var damaged = copy intact
  for at, byte in intact {
    for change in 1..256 {
      damaged[at] = byte ^ u8(change)
      expect Message.decode(damaged) is none
    }

    damaged[at] = byte
  }

  _ = owner.receive(decoded(intact))
  for n in 0..64 { expect owner.next_freed()?.value == "map {n}" }
}

// The bytes of a reference, or of a batch with up to 256 returns.
fn any_message(from: u32, to: u32, weight: FreshWeight, extra_returns: u8?) -> List<u8> {
  var sender = Node<Text>.new(from, Options { fresh_weight: weight, batch_size: 1000 })
  extra = extra_returns else return sender.pack(sender.create("map"), to).encode()

  var owner = Node<Text>.new(if to == from { ~to } else { to }, Options { fresh_weight: weight })
  for _ in 0..=extra {
    sender.release(sender.receive(owner.pack(owner.create("map"), from)) else panic("it arrives"))
  }

  flush_one(edit sender).encode()
}

// A position wraps around at the end of the bytes.
type Damage = cut(Size) | add(List<u8>) | overwrite(Size, u8) | swap(Size, Size) | remove(Size)

test "no bytes decode but those that were sent" (
  from: u32,
  to: u32,
  weight: FreshWeight,
  extra_returns: u8?,
  damages: List<Damage>,
) {
  intact = any_message(from, to, weight, extra_returns)
  var arrived = copy intact
  for damage in damages {
    size = arrived.size
    match damage {
      :add(more) => arrived.extend(more)
      _ if size == 0 => {}
      :cut(at) => arrived.truncate(at % size)
      :overwrite(at, byte) => arrived[at % size] = byte
      :swap(first, second) => arrived.swap(first % size, second % size)
      :remove(at) => _ = arrived.remove(at % size)
    }

    expect (Message.decode(arrived) is not none) == (arrived == intact)
  }
}
