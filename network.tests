fn deliveries(edit network: Network<Int>) -> List<Int> {
  var delivered = List<Int>()
  while network.in_transit > 0 {
    for item in network.tick() {
      delivered.push(item)
      _ = network.maybe_repeat(item)
    }
  }

  delivered
}

fn sending(
  count: Size,
  seed: Int,
  max_delay: Ticks,
  repeat_percent: RepeatPercent,
) -> Network<Int> {
  var network = Network<Int>.new(seed, max_delay, repeat_percent, 0)
  for item in 0..count { network.send(item) }
  network
}

test "each item arrives once, within the longest delay" (seed: Int, max_delay: Ticks) {
  var network = sending(50, seed, max_delay, 0)
  expect deliveries(edit network).sorted() == List.filled_by(50, i => i)
  expect 1 <= network.now <= max_delay
}

test "items overtake each other, unless they all take one tick" {
  var steady = sending(50, 1, 1, 0), uneven = sending(50, 1, 2, 0)
  expect deliveries(edit steady).is_sorted() and not deliveries(edit uneven).is_sorted()
}

test "a repeat may be repeated, so at 50 percent there are about two of each" {
  var network = sending(1000, 1, 5, 50)
  delivered = deliveries(edit network)
  expect Set.of(delivered).size == 1000 and 1850 < delivered.size < 2150
}

test "the seed decides the order" {
  var first = sending(50, 7, 9, 20), same = sending(50, 7, 9, 20), other = sending(50, 8, 9, 20)
  order = deliveries(edit first)
  expect deliveries(edit same) == order and deliveries(edit other) != order
}
