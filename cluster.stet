// Simulated nodes on a simulated network, with a count of what they did and what it cost.

import ./messages { Message }
import ./network { Link, LossPercent, Network, RepeatPercent, Routed, Ticks }
import ./node { Freed, Node, Ref, can_merge }
import ./node_options { Options }
import ./shares { NodeId, ObjectId }

// How the simulation behaves. The same settings and calls always give the same run.
pub data Simulation {
  seed: Int = 0,

  // Each delivery takes from 1 to this many ticks, so messages overtake each other.
  max_delay: Ticks = 10,

  // The chance that a message is delivered again, after each time that it's delivered.
  repeat_percent: RepeatPercent = 0,

  // The longest that a return waits for its batch to fill, and that an acknowledgement waits.
  batch_wait: Ticks = 5,

  // The chance that a delivery is lost, whatever kind of message it is, and even if it's a repeat.
  loss_percent: LossPercent = 0,
}

// The loss is left out if it's 0.
Simulation is Shown {
  fn text(self) -> Text {
    network = "seed: {@seed}, max_delay: {@max_delay}, repeat_percent: {@repeat_percent}"
    loss = if @loss_percent == 0 { "" } else { ", loss_percent: {@loss_percent}" }
    "Simulation \{ {network}, batch_wait: {@batch_wait}{loss} }"
  }
}

pub data Report {
  objects_created: Size = 0,
  objects_freed: Size = 0,
  forwarders_created: Size = 0,
  forwarders_freed: Size = 0,
  copies: Size = 0,
  drops: Size = 0,

  // The merges that were made. A reference that's given up in one doesn't count as dropped.
  merges: Size = 0,

  // One for each call of `send`.
  reference_messages: Size = 0,

  // The messages that the counting needed, and the returns that were in them.
  return_messages: Size = 0,
  returns: Size = 0,

  // What nodes with a resend wait sent as well, which the three counts above leave out.
  resends: Size = 0,
  acknowledgements: Size = 0,

  // The extra copies of messages that the network made.
  repeats: Size = 0,

  // The messages of every kind, and the repeats, that never arrived.
  lost: Size = 0,
}

Report is Shown {
  fn text(self) -> Text {
    merged = if @merges == 0 { "" } else { ", {@merges} merged" }
    counts = """
      objects:    {@objects_created} created, {@objects_freed} freed
      forwarders: {@forwarders_created} created, {@forwarders_freed} freed
      references: {@copies} copied, {@drops} dropped{merged}
      messages:   {@reference_messages} for references, {@return_messages} for {@returns} returns
      repeats:    {@repeats}
      """

    if @lost == 0 and @resends == 0 and @acknowledgements == 0 { return counts }
    """
      {counts}
      lost:       {@lost}
      recovery:   {@resends} resends, {@acknowledgements} acknowledgements
      """
  }
}

type Member<T: Owned> {
  node: Node<T>,
  has_flush_timer: Bool = false,

  // When to look for the node's resends next. None is due before then.
  resend_due: Size? = none,
}

type Timer { due: Size, node: NodeId }

fn is_earlier(a: Timer, b: Timer) -> Bool { (a.due, a.node) < (b.due, b.node) }

pub unique type Cluster<T: Owned> {
  members: List<Member<T>>,
  network: Network<Message>,
  batch_wait: Ticks,

  // When each node has to flush. They all wait as long, so a queue keeps the timers in order.
  flush_timers: Deque<Timer> = Deque(),

  // A timer for each member's `resend_due`, among some that have been replaced by earlier ones.
  resend_timers: Heap<Timer> = Heap(),
  unacknowledged_count: Size = 0,
  cut_links: Set<Link> = Set(),

  // The unacknowledged messages on cut links. No acknowledgement reaches those until they're
  // healed.
  stranded: Size = 0,
  arrivals: Deque<Ref> = Deque(),
  freed: Deque<Freed<T>> = Deque(),
  pub readonly report: Report = Report {},
}
  // The report accounts for every forwarder, however many one call frees.
  claim @report.forwarders_created - @report.forwarders_freed
    == @members.sum(member => member.node.live_forwarders())
  claim @unacknowledged_count == @members.sum(member => member.node.unacknowledged())

// Makes nodes with the ids from 0 to node_count - 1.
pub fn Cluster.new(
  node_count: u32,
  simulation: Simulation = Simulation {},
  options: Options = Options {},
) -> Cluster<T> {
  Cluster {
    members: List.filled_by(node_count, id => Member { node: Node<T>.new(u32(id), options) }),
    network: Network.new(
      simulation.seed, simulation.max_delay, simulation.repeat_percent, simulation.loss_percent,
    ),
    batch_wait: simulation.batch_wait,
  }
}

pub fn Cluster.node_count(self) -> Size { @members.size }

// The number of ticks so far.
pub fn Cluster.now(self) -> Size { @network.now }

// Makes an object on a node, which then holds the reference.
pub fn Cluster.create(edit self, owner: NodeId, take value: T) -> Ref {
  require owner < @node_count()

  @report.objects_created += 1
  @members[owner].node.create(value)
}

// Returns the object's value, which can be changed in place, or none once it has been freed. This
// looks straight into the owner, as only a simulation can, and counts no message.
pub fn Cluster.get(self, object: ObjectId) -> edit T? {
  edit member = try @members.get(object.owner)
  try member.node.get(object)
}

// Returns the object's weight that hasn't come home, which is 0 once it has been freed.
pub fn Cluster.weight_of(self, object: ObjectId) -> Int {
  member = @members.get(object.owner) else return 0
  member.node.weight_of(object)
}

// Copies a reference on the node that holds it, by giving the copy half of its weight.
pub fn Cluster.split(edit self, edit ref: Ref) -> Ref {
  // No message is sent, queued or counted, and a return that's waiting goes no sooner.
  claim identical(@network, old @network) and identical(@flush_timers, old @flush_timers)
  claim @members.size == old @members.size and identical(@resend_timers, old @resend_timers)
  claim every id, member in @members {
    identical(member.node.post, (old @members)[id].node.post)
      and identical(member.node.outbox, (old @members)[id].node.outbox)
  }

  claim @report == Report {
    ..old @report,
    copies: old @report.copies + 1,
    forwarders_created: @report.forwarders_created,
  }

  // The two are for the same object on the same node, and share the weight that the one had unless
  // it was too light.
  claim result.object == old ref.object and ref.object == old ref.object
  claim result.holder == old ref.holder and ref.holder == old ref.holder
  claim old ref.share.weight == 1 or result.weight() + ref.weight() == old ref.share.weight

  edit node = @members[ref.holder].node
  forwarders_before = node.live_forwarders()
  second = node.split(edit ref)
  @report.copies += 1
  @report.forwarders_created += node.live_forwarders() - forwarders_before
  second
}

// Merges two references on the node that holds them, by giving the first the weight of both. If
// they're on different nodes, or `Node.merge` refuses them, nothing changes and it returns the
// second.
pub fn Cluster.merge(edit self, edit kept: Ref, take other: Ref) -> Ref? {
  require @holds(kept) and @holds(other)

  // No message is sent or queued, since nothing in the cluster changes but its count of merges.
  claim identical(self, Cluster { ..old self, report: @report })
  claim @report == Report { ..old @report, merges: old @report.merges + Int(result is none) }

  claim if can_merge(old kept, old other) {
    result is none and kept.has_only_gained(old kept, (old other).weight())
  } else {
    identical(result, some(old other)) and identical(kept, old kept)
  }

  if other.holder != kept.holder { return other }
  refused = @members[kept.holder].node.merge(edit kept, other)
  if refused is none { @report.merges += 1 }
  refused
}

fn Cluster.holds(self, ref: Ref) -> Bool {
  @members.get(ref.holder) is some(member) and member.node.holds(ref)
}

// Moves a reference to a node. It comes out of `next_arrival` some ticks later.
pub fn Cluster.send(edit self, take ref: Ref, to: NodeId) {
  require to < @node_count()

  edit node = @members[ref.holder].node
  node.advance_to(@network.now)
  message = node.pack(ref, to)
  @unacknowledged_count += Int(message.is_kept)
  @report.reference_messages += 1
  @send_new(message)
}

// Drops a reference on the node that holds it.
pub fn Cluster.release(edit self, take ref: Ref) {
  holder = ref.holder
  edit node = @members[holder].node
  forwarders_before = node.live_forwarders()
  node.release(ref)
  @report.drops += 1
  @report.forwarders_freed += forwarders_before - node.live_forwarders()
  @collect_from(holder)
}

// Moves on one tick: delivers the messages that are due, sends the batches and acknowledgements
// that have waited long enough, and then resends the messages whose wait is up.
pub fn Cluster.tick(edit self) {
  for message in take @network.tick() {
    if @network.loses_delivery() {
      @report.lost += 1
      continue
    }

    @deliver(message)
    if @network.maybe_repeat(message) { @report.repeats += 1 }
  }

  while @flush_timers.first() is some(timer) and timer.due <= @now() {
    decreases @flush_timers.size

    id = timer.node
    @flush_timers.pop_front()
    @members[id].has_flush_timer = false
    @members[id].node.flush()
    @send_batches(id)
  }

  while @resend_timers.peek() is some(timer) and timer.due <= @now() {
    @resend_timers.pop(is_earlier)
    if @members[timer.node].resend_due == timer.due { @resend_from(timer.node) }
  }
}

fn Cluster.deliver(edit self, message: Message) {
  edit node = @members[message.to].node
  forwarders_before = node.live_forwarders()
  unacknowledged_before = node.unacknowledged()
  arrived = node.receive(message) catch _ {
    panic("a reference came from another cluster with the same run number")
  }

  @report.forwarders_freed += forwarders_before - node.live_forwarders()
  @unacknowledged_count -= unacknowledged_before - node.unacknowledged()
  if take arrived is some(ref) {
    @arrivals.push_back(ref)
    if message.is_kept { @start_flush_timer(message.to) }
  } else {
    @collect_from(message.to)
  }
}

// Picks up what a node has to show after a drop, or after a message that gave no reference.
fn Cluster.collect_from(edit self, id: NodeId) {
  edit member = @members[id]
  while member.node.next_freed() is some(freed) {
    @freed.push_back(freed)
    @report.objects_freed += 1
  }

  if member.node.waiting_returns() > 0 or member.node.owes_acknowledgement() {
    @start_flush_timer(id)
  }

  @send_batches(id)
}

// Starts a node's wait for its next flush, unless that's already running.
fn Cluster.start_flush_timer(edit self, id: NodeId) {
  if not replace(edit @members[id].has_flush_timer, true) {
    @flush_timers.push_back(Timer { due: @network.now + @batch_wait, node: id })
  }
}

fn Cluster.send_batches(edit self, id: NodeId) {
  @members[id].node.advance_to(@network.now)
  while @members[id].node.next_batch() is some(message) {
    if message.is_acknowledgement() {
      @report.acknowledgements += 1
    } else {
      @report.return_messages += 1
      @report.returns += message.return_count()
    }

    @unacknowledged_count += Int(message.is_kept)
    @send_new(message)
  }
}

// Sends a message that a node has just handed over for the first time.
fn Cluster.send_new(edit self, take message: Message) {
  if message.is_kept {
    @set_resend_timer(message.from)
    if @cut_links.has(message.link()) { @stranded += 1 }
  }

  @transmit(message)
}

fn Cluster.transmit(edit self, take message: Message) {
  if @cut_links.has(message.link()) { @report.lost += 1 } else { @network.send(message) }
}

fn Cluster.resend_from(edit self, id: NodeId) {
  @members[id].node.advance_to(@network.now)
  while @members[id].node.next_resend() is some(message) {
    @report.resends += 1
    @transmit(message)
  }

  @members[id].resend_due = none
  @set_resend_timer(id)
}

// Makes sure that a node's resend timer goes off no later than its next resend is due.
fn Cluster.set_resend_timer(edit self, id: NodeId) {
  edit member = @members[id]
  due = member.node.outbox.next_due() else return
  if member.resend_due is some(current) and current <= due { return }

  member.resend_due = due
  @resend_timers.push(Timer { due, node: id }, is_earlier)
}

// Cuts the link between two nodes. What's in transit on it is lost, and so is what's sent on it
// until it's healed.
pub fn Cluster.cut(edit self, a: NodeId, b: NodeId) {
  require a < @node_count() and b < @node_count()

  link = Link.between(a, b)
  if not @cut_links.add(link) { return }
  @stranded += @unacknowledged_on(link)
  @report.lost += @network.cut(link)
}

// Lets messages through between two nodes again. An unacknowledged one goes when its wait is next
// up.
pub fn Cluster.heal(edit self, a: NodeId, b: NodeId) {
  require a < @node_count() and b < @node_count()

  link = Link.between(a, b)
  if @cut_links.swap_remove(link) { @stranded -= @unacknowledged_on(link) }
}

fn Cluster.unacknowledged_on(self, link: Link) -> Size {
  one_way = @members[link.low].node.unacknowledged_by(link.high)
  if link.low == link.high { return one_way }
  one_way + @members[link.high].node.unacknowledged_by(link.low)
}

// The number of messages that nodes have sent, and are keeping until they're acknowledged.
pub fn Cluster.unacknowledged(self) -> Size { @unacknowledged_count }

// Whether no message is in transit, none is unacknowledged unless its link is cut, and no node's
// wait for a flush is still running.
pub fn Cluster.is_quiet(self) -> Bool {
  @network.in_transit == 0 and @flush_timers.is_empty() and @unacknowledged_count == @stranded
}

// Ticks until the cluster is quiet.
pub fn Cluster.settle(edit self) {
  while not @is_quiet() { @tick() }
}

// Hands over the next reference that has arrived, oldest first. Its `holder` says where.
pub fn Cluster.next_arrival(edit self) -> Ref? { @arrivals.pop_front() }

// Hands over the next object that has been freed, oldest first. If its value holds references,
// release them now.
pub fn Cluster.next_freed(edit self) -> Freed<T>? { @freed.pop_front() }
