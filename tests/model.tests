// Runs real nodes beside the plain version, over a network that may deliver any message that was
// ever sent, at any time or never, and compares the two after every step.

import random
import weighted { Message, Node, ObjectId, Options, Ref }
import ./plain { Plain }

const node_count = 3

type NodeNumber = u32 where it < node_count

// A u8 picks one of the references that are held, or one of the messages, counting from the newest.
type Step =
  | create(NodeNumber)
  | split(u8)
  | merge(u8, u8)
  | pack(u8, NodeNumber)
  | release(u8)
  | flush(NodeNumber)
  | deliver(u8)
  | tick(NodeNumber)
  | resend(NodeNumber)

// References and messages have the same positions here as in the plain version. An object's value
// is its number there.
type World {
  plain: Plain,
  nodes: List<Node<Int>>,
  refs: List<Ref> = [],
  messages: List<Message> = [],
  objects: Map<Int, ObjectId> = Map(),
  freed: Set<Int> = Set(),
}

fn World.new(options: Options) -> World {
  World {
    plain: Plain {
      fresh_weight: options.fresh_weight,
      batch_size: options.batch_size,
      resend_wait: options.resend_wait.map(wait => Int(wait)),
      limit: options.max_message_bytes.map(most => Int(most)),
    },
    nodes: List.filled_by(node_count, id => Node<Int>.new(u32(id), options)),
  }
}

fn picked(pick: u8, count: Int) -> Int? {
  if count == 0 { none } else { count - 1 - pick % count }
}

fn World.run(edit self, step: Step) {
  match step {
    :create(node) => {
      number = @plain.issuers.size
      ref = @nodes[node].create(number)
      expect not @objects.values().has(ref.object)
      @objects[number] = ref.object
      @refs.push(ref)
      @plain.create(node)
    }
    :split(pick) => if picked(pick, @refs.size) is some(at) {
      holder = @refs[at].holder
      @refs.push(@nodes[holder].split(edit @refs[at]))
      @plain.split(at)
    }
    :merge(pick, other_pick) => if picked(pick, @refs.size) is some(at) { @merge(at, other_pick) }
    :pack(pick, to) => if picked(pick, @refs.size) is some(at) {
      ref = @refs.remove(at)
      holder = ref.holder
      @messages.push(@nodes[holder].pack(ref, to))
      @plain.pack(at, to)
    }
    :release(pick) => if picked(pick, @refs.size) is some(at) {
      ref = @refs.remove(at)
      holder = ref.holder
      @nodes[holder].release(ref)
      @plain.release(at)
    }
    :flush(node) => {
      @nodes[node].flush()
      @plain.flush(node)
    }
    :deliver(pick) => if picked(pick, @messages.size) is some(at) { @deliver(at) }
    :tick(node) => {
      @nodes[node].tick()
      @plain.tick(node)
    }
    :resend(node) => _ = @resend(node)
  }

  @collect()
  @compare()
}

// Tries to merge one of the other references on the same node into this one.
fn World.merge(edit self, kept_at: Int, pick: u8) {
  holder = @refs[kept_at].holder
  others =
    List.filled_by(@refs.size, at => at).filter(at => at != kept_at and @refs[at].holder == holder)
  other_at = others[picked(pick, others.size) else return]

  other = @refs.remove(other_at)
  refused = @nodes[holder].merge(edit @refs[kept_at - Int(other_at < kept_at)], other)
  if take refused is some(ref) { @refs.insert(other_at, ref) }
  @plain.merge(kept_at, other_at)
}

// Takes a node's resends, and returns the positions of the messages that they're copies of.
fn World.resend(edit self, node: NodeNumber) -> List<Int> {
  var resent = List<Int>()
  while @nodes[node].next_resend() is some(message) {
    resent.push(@messages.find(message) else panic("a resend is unchanged"))
  }

  expect resent.sorted() == @plain.resend(node)
  resent
}

fn World.deliver(edit self, at: Int) {
  if @nodes[@messages[at].to].receive(@messages[at]) is some(ref) { @refs.push(ref) }
  @plain.deliver(at)
}

// Takes the batches, the acknowledgements and the freed objects from each node.
fn World.collect(edit self) {
  var batches = List<Message>()
  for edit node in @nodes {
    while node.next_batch() is some(batch) { batches.push(batch) }
    while node.next_freed() is some(freed) {
      expect freed.object == @objects[freed.value]
      expect not @plain.is_reachable(freed.value)
      expect @freed.add(freed.value)
    }
  }

  // Batches for different nodes may come in any order.
  for at in @messages.size..@plain.messages.size {
    wanted = @plain.messages[at]
    found = batches.find_where(
      batch => batch.from == wanted.from
        and batch.to == wanted.to
        and batch.is_acknowledgement() == (wanted.covers is not none)
    )
    @messages.push(batches.remove(found else panic("a batch wasn't sent")))
  }

  expect batches.is_empty()
}

fn World.compare(self) {
  expect @refs.size == @plain.refs.size
  for at, wanted in @plain.refs {
    expect @refs[at].object == @objects[wanted.object] and @refs[at].holder == wanted.holder
    expect @refs[at].weight() == wanted.share.weight
    expect @refs[at].is_forwarded() == @plain.issuers[wanted.share.issuer].is_forwarder
  }

  for number, object in @objects {
    weight = @plain.weight_of(number)
    expect @nodes[object.owner].weight_of(object) == weight
    expect @freed.has(number) == (weight == 0)
    expect @nodes[object.owner].get(object) == if weight > 0 { number } else { none }
  }

  for node in @nodes {
    objects = @objects.count((number, object) => object.owner == node.id and not @freed.has(number))
    expect node.live_objects() == objects
    forwarders = @plain.issuers.count(issuer => issuer.node == node.id and issuer.holds is not none)
    expect node.live_forwarders() == forwarders
    batches = @plain.open_batches.filter(batch => batch.from == node.id)
    expect node.waiting_returns() == batches.sum(batch => batch.returns.size)

    expect node.owes_acknowledgement() == @plain.owed.any(((from, _)) => from == node.id)
    kept = @plain.unacknowledged(node.id)
    expect node.unacknowledged() == kept.size
    for peer in @nodes {
      expect node.unacknowledged_by(peer.id) == kept.count(at => @messages[at].to == peer.id)
    }
  }
}

// Delivers every message again and drops every reference, after which nothing may be left.
fn World.wind_down(edit self) {
  var delivered = 0
  loop {
    while @refs.size > 0 { @run(:release(0)) }
    for node in 0..node_count { @run(:flush(u32(node))) }
    if delivered == @messages.size { break }

    for at in reverse delivered..@messages.size { @deliver(at) }
    delivered = @messages.size
    @collect()
  }

  @expect_nothing_left()
}

fn World.expect_nothing_left(self) {
  expect @freed.size == @objects.size
  expect @nodes.all(node => node.live_objects() == 0 and node.live_forwarders() == 0)
  expect @nodes.all(node => node.unacknowledged() == 0)
}

test "nodes agree with the plain version" (options: Options, steps: List<Step>) {
  var world = World.new(options)
  for step in steps { world.run(step) }
  world.wind_down()
}

fn random_step(edit rng: random.Rng) -> Step {
  node = u32(rng.below(node_count))
  pick = u8(if rng.chance(0.8) { rng.below(3) } else { rng.below(256) })
  match rng.below(46) {
    0 => :create(node)
    1..=10 => :split(pick)
    11..=19 => :pack(pick, node)
    20..=24 => :release(pick)
    25..=26 => :flush(node)
    27..=32 => :merge(pick, u8(rng.below(3)))
    else => :deliver(pick)
  }
}

// Generated lists are too short to build chains of forwarders, or to reuse many slots.
test "they agree through a long run with light weights" (seed: u32) {
  var rng = random.new(seed)
  options = Options { fresh_weight: u32(rng.between(2, 5)), batch_size: rng.between(1, 4) }
  var world = World.new(options)
  for _ in 0..3 { world.run(:create(0)) }
  for _ in 0..290 { world.run(random_step(edit rng)) }
  world.wind_down()
}

test "they agree when references grow too heavy to merge" (seed: u32) {
  var rng = random.new(seed)
  var world = World.new(Options { fresh_weight: u32(rng.between(1 << 31, (1 << 32) - 1)) })
  world.run(:create(0))

  // Each copy of the first reference is merged into the copy before it.
  world.run(:split(0))
  for _ in 0..110 {
    world.run(:split(u8(world.refs.size - 1)))
    world.run(:merge(1, 0))
  }

  // The first reference and at least two others have the weight of one forwarder.
  expect world.nodes[0].live_forwarders() == 1 and world.refs.count(ref => ref.is_forwarded()) > 2
  for _ in 0..50 { world.run(random_step(edit rng)) }
  world.wind_down()
}

test "they agree when batches reach a limit" (seed: u32) {
  var rng = random.new(seed)
  var world = World.new(Options {
    fresh_weight: u32(1 << rng.between(5, 31)),
    max_message_bytes: u16(rng.between(256, 280)),
  })

  for _ in 0..12 {
    world.run(:create(0))
    world.run(:pack(0, 1))
    world.run(:deliver(0))
  }

  for _ in 0..12 { world.run(:split(u8(rng.below(256)))) }
  while world.refs.size > 0 { world.run(:release(u8(rng.below(256)))) }
  expect world.messages.size > 12  // With no flush.
  world.wind_down()
}

// Loses every message so far for good, and then delivers only what the nodes hand over from now on.
fn World.recover(edit self) {
  var delivered = @messages.size
  for _ in 0..1000 {
    while @refs.size > 0 { @run(:release(0)) }
    for node in 0..node_count { @run(:flush(u32(node))) }
    if delivered == @messages.size and @nodes.all(node => node.unacknowledged() == 0) { break }

    var due = List.filled_by(@messages.size - delivered, n => delivered + n)
    delivered = @messages.size
    for node in 0..node_count {
      @run(:tick(u32(node)))
      due.append(@resend(u32(node)))
    }

    for at in due { @deliver(at) }
    @collect()
  }

  @expect_nothing_left()
}

test "they agree as they resend, and recover whatever was lost" (seed: u32) {
  var rng = random.new(seed)
  var world = World.new(Options {
    fresh_weight: u32(rng.between(2, 5)),
    batch_size: rng.between(1, 4),
    resend_wait: u16(rng.between(1, 2)),
  })

  for _ in 0..3 { world.run(:create(0)) }
  for _ in 0..175 {
    world.run(random_step(edit rng))
    node = u32(rng.below(node_count))
    world.run(
      if rng.chance(0.6) {
        :tick(node)
      } else if rng.chance(0.5) {
        :resend(node)
      } else {
        :flush(node)
      }
    )
  }

  world.recover()
}

// Gives every node all of another run's messages and ids.
fn World.meet_strays(edit self, other: World) {
  for edit node in @nodes {
    for message in other.messages { expect node.receive(message) fails :wrong_run }
    for _, stray in other.objects {
      expect node.get(stray) is none and node.weight_of(stray) == 0
      expect not @objects.values().has(stray)
    }
  }

  @collect()
  @compare()
}

// Both runs take the same steps, so each stray has a twin here that it could be taken for. The
// plain version never hears of the strays.
test "they agree among the strays of another run" (seed: u32, run: u32, other_run: u32) {
  if run == other_run { return }

  var rng = random.new(seed)
  options = Options { fresh_weight: u32(rng.between(2, 5)), batch_size: rng.between(1, 4), run }
  var world = World.new(options), other = World.new(Options { ..options, run: other_run })
  for at in 0..70 {
    step: Step = if at < 3 { :create(u32(at)) } else { random_step(edit rng) }
    other.run(step)
    world.meet_strays(other)
    world.run(step)
  }

  other.wind_down()
  world.meet_strays(other)
  world.wind_down()
}
