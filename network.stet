// A simulated network that delays, reorders, repeats and loses what it carries.

import random

// A span of simulated time. The network keeps a list for each tick of its longest delay.
pub type Ticks = u16 where it >= 1

// At 100, a message would be repeated forever.
pub type RepeatPercent = u8 where it < 100

// At 100, nothing would ever arrive.
pub type LossPercent = u8 where it < 100

// What's due at a tick is in `wheel[tick % wheel.size]`.
pub type Network<Item: Owned> {
  max_delay: Ticks,
  repeat_percent: RepeatPercent,
  loss_percent: LossPercent,
  rng: random.Rng,
  wheel: List<List<Item>>,
  pub readonly now: Size = 0,
  pub readonly in_transit: Size = 0,
} where wheel.size == Int(max_delay) + 1

pub fn Network.new(
  seed: Int,
  max_delay: Ticks,
  repeat_percent: RepeatPercent,
  loss_percent: LossPercent,
) -> Network<Item> {
  wheel = List.filled_by(Int(max_delay) + 1, _ => List<Item>())
  Network { max_delay, repeat_percent, loss_percent, rng: random.new(seed), wheel }
}

// Sends an item, which is due from 1 to `max_delay` ticks from now.
pub fn Network.send(edit self, take item: Item) {
  due = @now + 1 + @rng.below(@max_delay)
  @wheel[due % @wheel.size].push(item)
  @in_transit += 1
}

// Moves on one tick, and returns what's due.
pub fn Network.tick(edit self) -> List<Item> {
  @now += 1
  due = replace(edit @wheel[@now % @wheel.size], [])
  @in_transit -= due.size
  due
}

// Decides whether one delivery is lost. With no loss it draws no number, so that a seed gives the
// run that it gave before there was loss.
pub fn Network.loses_delivery(edit self) -> Bool {
  @loss_percent > 0 and @rng.below(100) < @loss_percent
}

// Takes an item that has just been delivered, and by chance sends it again. Returns whether it did.
pub fn Network.maybe_repeat(edit self, take item: Item) -> Bool {
  is_repeated = @rng.below(100) < @repeat_percent
  if is_repeated { @send(item) }
  is_repeated
}

// Loses the items in transit that pass a test, and returns how many there were.
pub fn Network.lose_where(edit self, is_lost: fn(Item) -> Bool) -> Size {
  before = @in_transit
  for edit due in @wheel {
    @in_transit -= due.size
    due.retain(item => not is_lost(item))
    @in_transit += due.size
  }

  before - @in_transit
}
