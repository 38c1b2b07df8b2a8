// A simulated network that delays, reorders, repeats and loses what it carries. cuts.stet cuts its
// links.

part cuts

import random
import ./messages { Message }
import ./shares { NodeId }

// A span of simulated time. The network keeps a list for each tick of its longest delay.
pub type Ticks = u16 where it >= 1

// At 100, a message would be repeated forever.
pub type RepeatPercent = u8 where it < 100

// At 100, nothing would ever arrive.
pub type LossPercent = u8 where it < 100

// The link between two nodes, which carries messages both ways.
pub data Link { low: NodeId, high: NodeId }

pub fn Link.between(a: NodeId, b: NodeId) -> Link { Link { low: min(a, b), high: max(a, b) } }

// What a network carries.
pub trait Routed { link(self) -> Link }

pub Message is Routed {
  fn link(self) -> Link { Link.between(@from, @to) }
}

// The items in transit, with a slot for this tick and for each one up to the longest delay.
type Wheel<Item: Owned> { slots: List<List<Item>> } where slots.size >= 1

fn Wheel.due_at(self, tick: Int) -> edit List<Item> {
  require tick >= 0

  @slots[tick % @slots.size]
}

pub type Network<Item: Owned + Routed> {
  max_delay: Ticks,
  repeat_percent: RepeatPercent,
  loss_percent: LossPercent,
  rng: random.Rng,
  wheel: Wheel<Item>,
  burst: Burst? = none,
  pub readonly now: Size = 0,
  pub readonly in_transit: Size = 0,
} where wheel.slots.size == Int(max_delay) + 1

pub fn Network.new(
  seed: Int,
  max_delay: Ticks,
  repeat_percent: RepeatPercent,
  loss_percent: LossPercent,
) -> Network<Item> {
  wheel = Wheel { slots: List.filled_by(Int(max_delay) + 1, _ => List<Item>()) }
  Network { max_delay, repeat_percent, loss_percent, rng: random.new(seed), wheel }
}

// Sends an item, which is due from 1 to `max_delay` ticks from now.
pub fn Network.send(edit self, take item: Item) {
  due = @now + 1 + @rng.below(@max_delay)
  if @burst is not none { @continue_or_end_burst(item, due) }
  @wheel.due_at(due).push(item)
  @in_transit += 1
}

// Moves on one tick, and returns what's due.
pub fn Network.tick(edit self) -> List<Item> {
  @now += 1
  var due = replace(edit @wheel.due_at(@now), [])
  if @burst?.search is some(:indexed(index)) { index.remove_lost(@now, edit due) }
  @in_transit -= due.size
  due
}

// Decides whether one delivery is lost. With no loss it draws no number, so that a seed gives the
// run that it gave before there was loss.
pub fn Network.loses_delivery(edit self) -> Bool {
  @loss_percent > 0 and @rng.below(100) < @loss_percent
}

// Takes an item that has just been delivered, and by chance sends it again. Returns whether it did.
pub fn Network.maybe_repeat(edit self, take item: Item) -> Bool {
  is_repeated = @rng.below(100) < @repeat_percent
  if is_repeated { @send(item) }
  is_repeated
}
