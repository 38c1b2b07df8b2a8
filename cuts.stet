// Loses what's in transit on a link when it's cut.
//
// Cuts that come close together make a burst. Its first few each scan the whole wheel, and the rest
// look their items up in an index. Sends then have to add to that index, so a burst ends once it
// has seen enough sends to pay for another. That keeps one cut cheap, and a million, and sends that
// have none near them.

part of network

// Building an index takes about as long as this many scans.
const max_scans = 50

type Burst { sends_left: Size, search: Search = :scanning(max_scans) }

// How a burst's next cut finds its items.
type Search =
  | scanning(Size)  // This many scans are left.
  | indexed(Index)

// Loses the items in transit on a link, and returns how many there were.
pub fn Network.cut(edit self, link: Link) -> Size {
  var burst = @burst.take() else Burst { sends_left: @in_transit + @wheel.slots.size }
  lost = match edit burst.search {
    :scanning(scans_left) => {
      scans_left -= 1
      @cut_by_scan(link)
    }
    :indexed(index) => index.cut(link, @now)
  }

  if burst.search is :scanning(0) { burst.search = :indexed(@build_index()) }
  @burst = burst
  @in_transit -= lost
  lost
}

// Takes a link's items out of the wheel, and returns how many there were.
fn Network.cut_by_scan(edit self, link: Link) -> Size {
  for edit items in @wheel.slots { items.retain(item => item.link() != link) }
  @in_transit - @wheel.slots.sum(items => items.size)
}

fn Network.build_index(self) -> Index {
  var index = Index {}
  for due in @now + 1..=@now + @max_delay {
    for at, item in @wheel.due_at(due) { index.add(item.link(), Place { due, at }) }
  }

  index
}

// Counts a send against the burst, before its item joins the wheel.
fn Network.continue_or_end_burst(edit self, item: Item, due: Size) {
  if edit @burst is some(burst) and burst.sends_left > 0 {
    burst.sends_left -= 1
    if edit burst.search is :indexed(index) {
      index.add(item.link(), Place { due, at: @wheel.due_at(due).size })
    }
  } else {
    @end_burst()
  }
}

// Only an index knows which items it has lost, so those have to leave the wheel before it goes.
fn Network.end_burst(edit self) {
  if @burst?.search is some(:indexed(index)) {
    for due in @now + 1..=@now + @max_delay { index.remove_lost(due, edit @wheel.due_at(due)) }
  }

  @burst = none
}

// Where an item was put in the wheel.
data Place { due: Size, at: Size }

type Index {
  // Each link's items, including some that have arrived since.
  places: Map<Link, List<Place>> = Map(),

  // A lost item stays in the wheel until it's due or the burst ends, so that the others keep their
  // places.
  lost: Set<Place> = Set(),
}

fn Index.add(edit self, link: Link, place: Place) { @places.get_or_insert(link, []).push(place) }

// Marks the items that are still in transit on a link as lost, and returns how many there were.
fn Index.cut(edit self, link: Link, now: Size) -> Size {
  lost_before = @lost.size
  for place in @places.swap_remove(link) else [] {
    if place.due > now { @lost.add(place) }
  }

  @lost.size - lost_before
}

// Takes the lost items out of those that are due at a tick.
fn Index.remove_lost<Item: Owned>(self, due: Size, edit items: List<Item>) {
  if @lost.is_empty() { return }
  for at, item in take replace(edit items, []) {
    if not @lost.has(Place { due, at }) { items.push(item) }
  }
}
