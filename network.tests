data Parcel { number: Int, to: u32 = 0 }

Parcel is Routed {
  fn link(self) -> Link { Link.between(0, @to) }
}

pub fn items_in_wheel<Item: Owned + Routed + Copy>(network: Network<Item>) -> List<Item> {
  network.wheel.slots.flat_map(items => items)
}

fn deliveries(edit network: Network<Parcel>) -> List<Int> {
  var delivered = List<Int>()
  while network.in_transit > 0 {
    for item in network.tick() {
      delivered.push(item.number)
      _ = network.maybe_repeat(item)
    }
  }

  delivered
}

fn sending(
  count: Size,
  seed: Int,
  max_delay: Ticks,
  repeat_percent: RepeatPercent,
) -> Network<Parcel> {
  var network = Network<Parcel>.new(seed, max_delay, repeat_percent, 0)
  for number in 0..count { network.send(Parcel { number }) }
  network
}

test "each item arrives once, within the longest delay" (seed: Int, max_delay: Ticks) {
  var network = sending(50, seed, max_delay, 0)
  expect deliveries(edit network).sorted() == List.filled_by(50, i => i)
  expect 1 <= network.now <= max_delay
}

test "items overtake each other, unless they all take one tick" {
  var steady = sending(50, 1, 1, 0), uneven = sending(50, 1, 2, 0)
  expect deliveries(edit steady).is_sorted() and not deliveries(edit uneven).is_sorted()
}

test "a repeat may be repeated, so at 50 percent there are about two of each" {
  var network = sending(1000, 1, 5, 50)
  delivered = deliveries(edit network)
  expect Set.of(delivered).size == 1000 and 1850 < delivered.size < 2150
}

test "the seed decides the order" {
  var first = sending(50, 7, 9, 20), same = sending(50, 7, 9, 20), other = sending(50, 8, 9, 20)
  order = deliveries(edit first)
  expect deliveries(edit same) == order and deliveries(edit other) != order
}

// Whether a cut scans or looks its items up, the same seed has to give the same run.
test "cuts change nothing about when the other items arrive, or in what order" (seed: u32) {
  var rng = random.new(seed), lost = Set<Int>(), number = 0
  max_delay = u16(rng.between(1, 20))
  var network = sending(0, seed, max_delay, 0), uncut = sending(0, seed, max_delay, 0)
  for _ in 0..20 {
    for _ in 0..rng.below(1 << rng.below(7)) {
      number += 1
      parcel = Parcel { number, to: u32(rng.below(100)) }
      network.send(parcel)
      uncut.send(parcel)
    }

    carried = items_in_wheel(uncut)
    for _ in 0..rng.below(1 << rng.below(7)) {
      to = u32(rng.below(100))
      on_link = carried.filter(one => one.to == to and not lost.has(one.number))
      expect network.cut(Link.between(to, 0)) == on_link.size
      lost.extend(on_link.map(one => one.number))
    }

    expect network.tick() == uncut.tick().filter(one => not lost.has(one.number))
  }

  expect deliveries(edit network) == deliveries(edit uncut).filter(one => not lost.has(one))
}
