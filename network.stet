// A simulated network that delays, reorders, repeats and loses what it carries.

import random
import ./messages { Message }
import ./shares { NodeId }

// A span of simulated time. The network keeps a list for each tick of its longest delay.
pub type Ticks = u16 where it >= 1

// At 100, a message would be repeated forever.
pub type RepeatPercent = u8 where it < 100

// At 100, nothing would ever arrive.
pub type LossPercent = u8 where it < 100

// The link between two nodes, which carries messages both ways.
pub data Link { low: NodeId, high: NodeId }

pub fn Link.between(a: NodeId, b: NodeId) -> Link { Link { low: min(a, b), high: max(a, b) } }

// What a network carries.
pub trait Routed { link(self) -> Link }

pub Message is Routed {
  fn link(self) -> Link { Link.between(@from, @to) }
}

// Where an item was put in the wheel.
data Place { due: Size, at: Size }

// Listing the items by link takes about as long as this many scans of them.
const max_scans = 50

// Cuts that come close together. The first few each scan what's in transit, and the rest look it up
// by link. Sends then have to list their items too, so a burst ends once it has seen enough sends
// to pay for another. That keeps one cut cheap, and a million, and sends that have none near them.
type Burst {
  sends_left: Size,
  scans_left: Size = max_scans,
  places: Map<Link, List<Place>> = Map(),

  // An item that was looked up stays in the wheel until it's due or the burst ends, so that the
  // others keep their places.
  lost: Set<Place> = Set(),
}

fn Burst.list(edit self, item: any Routed, place: Place) {
  @places.get_or_insert(item.link(), []).push(place)
}

// Takes the lost items out of those that are due at a tick.
fn Burst.sweep<Item: Owned>(self, due: Size, edit items: List<Item>) {
  if @lost.is_empty() { return }
  for at, item in take replace(edit items, []) {
    if not @lost.has(Place { due, at }) { items.push(item) }
  }
}

// What's due at a tick is in `wheel[tick % wheel.size]`.
pub type Network<Item: Owned + Routed> {
  max_delay: Ticks,
  repeat_percent: RepeatPercent,
  loss_percent: LossPercent,
  rng: random.Rng,
  wheel: List<List<Item>>,
  burst: Burst? = none,
  pub readonly now: Size = 0,
  pub readonly in_transit: Size = 0,
} where wheel.size == Int(max_delay) + 1

pub fn Network.new(
  seed: Int,
  max_delay: Ticks,
  repeat_percent: RepeatPercent,
  loss_percent: LossPercent,
) -> Network<Item> {
  wheel = List.filled_by(Int(max_delay) + 1, _ => List<Item>())
  Network { max_delay, repeat_percent, loss_percent, rng: random.new(seed), wheel }
}

// Sends an item, which is due from 1 to `max_delay` ticks from now.
pub fn Network.send(edit self, take item: Item) {
  due = @now + 1 + @rng.below(@max_delay)
  if @burst is not none { @note_send(item, due) }
  @wheel[due % @wheel.size].push(item)
  @in_transit += 1
}

// Lists an item that's about to be sent, if cuts are looking items up. It may end the burst.
fn Network.note_send(edit self, item: Item, due: Size) {
  edit burst = @burst else return
  if burst.sends_left == 0 {
    for tick in @now + 1..@now + @wheel.size { burst.sweep(tick, edit @wheel[tick % @wheel.size]) }
    @burst = none
    return
  }

  burst.sends_left -= 1
  if burst.scans_left == 0 {
    burst.list(item, Place { due, at: @wheel[due % @wheel.size].size })
  }
}

// Moves on one tick, and returns what's due.
pub fn Network.tick(edit self) -> List<Item> {
  @now += 1
  var due = replace(edit @wheel[@now % @wheel.size], [])
  if @burst is some(burst) { burst.sweep(@now, edit due) }
  @in_transit -= due.size
  due
}

// Decides whether one delivery is lost. With no loss it draws no number, so that a seed gives the
// run that it gave before there was loss.
pub fn Network.loses_delivery(edit self) -> Bool {
  @loss_percent > 0 and @rng.below(100) < @loss_percent
}

// Takes an item that has just been delivered, and by chance sends it again. Returns whether it did.
pub fn Network.maybe_repeat(edit self, take item: Item) -> Bool {
  is_repeated = @rng.below(100) < @repeat_percent
  if is_repeated { @send(item) }
  is_repeated
}

// Loses the items in transit on a link, and returns how many there were.
pub fn Network.cut(edit self, link: Link) -> Size {
  before = @in_transit
  var burst = @burst.take() else Burst { sends_left: before + @wheel.size }
  if burst.scans_left == 0 {
    for place in burst.places.swap_remove(link) else [] {
      if place.due <= @now { continue }
      burst.lost.add(place)
      @in_transit -= 1
    }
  } else {
    for edit items in @wheel { items.retain(item => item.link() != link) }
    @in_transit = @wheel.sum(items => items.size)
    burst.scans_left -= 1
    if burst.scans_left == 0 { @list_all(edit burst) }
  }

  @burst = burst
  before - @in_transit
}

fn Network.list_all(self, edit burst: Burst) {
  for due in @now + 1..@now + @wheel.size {
    for at, item in @wheel[due % @wheel.size] { burst.list(item, Place { due, at }) }
  }
}
