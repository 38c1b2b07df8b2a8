// Times loads against easier ones that should cost about as much.
import random
import weighted { Cluster, Message, MessageLimit, Node, Options, Simulation }
import ./checks { confirm }

// Confirms that a load takes at most this many times as long as an easier one. Each returns how
// long it took, and may give up once it's over the time that it's allowed. A busy machine can slow
// either of them, so there are three tries.
fn compare(title: Str, times: Int, easy: fn(Duration) -> Duration, hard: fn(Duration) -> Duration) {
  for _ in 0..3 {
    usual = easy(60s)
    taken = hard(usual * times)
    Console.print("{title}: {taken.ms()} ms, against {usual.ms()} ms")
    if taken <= usual * times { return }
  }

  confirm(false, "{title} takes at most {times} times as long")
}

fn deliver(edit node: Node<Int>, message: Message) {
  arrived = node.receive(message) catch e { panic("{e}") }
  if take arrived is some(ref) { node.release(ref) }
}

// The other node receives a message, drops its reference and flushes, and the owner receives all
// that this gives.
fn exchange(edit owner: Node<Int>, edit other: Node<Int>, message: Message) {
  deliver(edit other, message)
  other.flush()
  while other.next_batch() is some(reply) { deliver(edit owner, reply) }
}

// Each of two million references is acknowledged on its own.
fn burst(limit: MessageLimit?, is_first_lost: Bool, allowed: Duration) -> Duration {
  start = Clock.monotonic()
  var owner = Node<Int>.new(0, Options { resend_wait: 120, max_message_bytes: limit })
  var other = Node<Int>.new(1, Options { max_message_bytes: limit })
  messages = List.filled_by(2_000_000, n => owner.pack(owner.create(n), 1))
  for at in Int(is_first_lost)..messages.size {
    exchange(edit owner, edit other, messages[at])
    if at % 1000 == 0 and Clock.monotonic() - start > allowed { return Clock.monotonic() - start }
  }

  if is_first_lost {
    confirm(owner.unacknowledged() == 1 and owner.live_objects() == 1, "only the lost one is left")
    for _ in 0..120 { owner.tick() }
    confirm(owner.next_resend() == messages[0] and owner.next_resend() is none, "it's resent")
    exchange(edit owner, edit other, messages[0])
  }

  confirm(owner.unacknowledged() == 0 and owner.live_objects() == 0, "nothing is left")
  Clock.monotonic() - start
}

// Times acknowledgements with some gaps, each of which has about this many messages behind it. Some
// of the gaps are then filled, in any order, so that the earlier acknowledgements start and end in
// the middle of what their reader knows. Those are delivered again and again, among new ones.
fn acknowledge_gaps(seed: Int, limit: MessageLimit?, behind: Size) -> Duration {
  var rng = random.new(seed), lost = List<Message>(), made = List<Message>()
  var owner = Node<Int>.new(0, Options { resend_wait: 120 })
  var other = Node<Int>.new(1, Options { max_message_bytes: limit })
  for _ in 0..rng.between(2, 12) {
    for _ in 0..1 << rng.below(8) { lost.push(owner.pack(owner.create(0), 1)) }
    for _ in 0..behind + rng.below(64) { deliver(edit other, owner.pack(owner.create(0), 1)) }
  }

  rng.shuffle(edit lost[1..])
  found = lost.split_off(rng.between(1, lost.size - 1))
  for message in found {
    deliver(edit other, message)
    other.flush()
    while other.next_batch() is some(reply) {
      deliver(edit owner, reply)
      if reply.is_acknowledgement() { made.push(reply) }
    }
  }

  start = Clock.monotonic()
  for _ in 0..100_000 {
    exchange(edit owner, edit other, found[0])
    deliver(edit owner, made[rng.below(made.size)])
  }

  confirm(owner.unacknowledged() == lost.size, "just the lost messages are kept")
  Clock.monotonic() - start
}

// Sends a million references among 1,000 nodes, which are split into halves before or after that.
fn split_in_two(is_split_first: Bool, allowed: Duration) -> Duration {
  start = Clock.monotonic()
  var cluster = Cluster<Int>.new(1000), rng = random.new(1)
  if is_split_first { cut_between_halves(edit cluster, start + allowed) }
  for _ in 0..1_000_000 {
    cluster.send(cluster.create(u32(rng.below(1000)), 0), u32(rng.below(1000)))
  }

  if not is_split_first { cut_between_halves(edit cluster, start + allowed) }
  if Clock.monotonic() - start > allowed { return Clock.monotonic() - start }
  confirm(cluster.report.lost == 500_165, "the messages between the halves are lost at once")

  cluster.settle()
  var arrivals = 0
  while cluster.next_arrival() is some(ref) {
    confirm((ref.object.owner < 500) == (ref.holder < 500), "nothing crosses between the halves")
    arrivals += 1
    cluster.release(ref)
  }

  confirm(arrivals == 499_835, "all the others arrive")
  Clock.monotonic() - start
}

fn cut_between_halves(edit cluster: Cluster<Int>, deadline: MonotonicTime) {
  for a in 0..500 {
    if Clock.monotonic() > deadline { return }
    for b in 500..1000 { cluster.cut(u32(a), u32(b)) }
  }
}

// Keeps a network busy while links are cut and healed, in rounds of any size between ticks.
fn flap(seed: Int, is_cutting: Bool, allowed: Duration) -> Duration {
  start = Clock.monotonic()
  var rng = random.new(seed)
  max_delay = [10, 1000, 65_535][seed % 3]
  node_count = 1 << rng.between(4, 9)
  round = 1 << rng.between(6, 16)
  var cluster = Cluster<Int>.new(u32(node_count), Simulation { seed, max_delay: u16(max_delay) })
  for n in 0..400_000 {
    cluster.send(cluster.create(u32(rng.below(node_count)), 0), u32(rng.below(node_count)))
    (a, b) = (u32(rng.below(node_count)), u32(rng.below(node_count)))
    if is_cutting and n > 200_000 {
      cluster.cut(a, b)
      cluster.heal(a, b)
    }

    if n % round == 0 { cluster.tick() }
    if n % 1000 == 0 and Clock.monotonic() - start > allowed { break }
  }

  cluster.settle()
  Clock.monotonic() - start
}

fn main() {
  for seed in 0..9 {
    compare(
      "cutting and healing a link after each send",
      times: 5,
      allowed => flap(seed, is_cutting: false, allowed),
      allowed => flap(seed, is_cutting: true, allowed),
    )
  }

  compare(
    "splitting a busy cluster",
    times: 5,
    allowed => split_in_two(is_split_first: true, allowed),
    allowed => split_in_two(is_split_first: false, allowed),
  )

  limits: [MessageLimit?; 2] = [none, 256]
  for limit in limits {
    for seed in 0..8 {
      compare(
        "acknowledging with 200 times as many messages behind each gap",
        times: 3,
        _ => acknowledge_gaps(seed, limit, behind: 256),
        _ => acknowledge_gaps(seed, limit, behind: 200 * 256),
      )
    }

    compare(
      "a burst whose first message is lost",
      times: 3,
      allowed => burst(limit, is_first_lost: false, allowed),
      allowed => burst(limit, is_first_lost: true, allowed),
    )
  }
}
