// A slow, plain version of the whole system, written from SPEC.md and NOTES.md. It sees every node
// at once and keeps no totals: the weight of an object or a forwarder is whatever its shares add up
// to, wherever they are.

// An issuer is an object or a forwarder, and is named by its position in `Plain.issuers`.
pub data PlainShare { issuer: Int, weight: Int }
pub data PlainRef { object: Int, holder: Int, share: PlainShare }

// A forwarder holds a share until it's freed.
pub data Issuer { node: Int, is_forwarder: Bool, holds: PlainShare? = none }

// A message is emptied when it's first delivered.
pub data PlainMessage {
  from: Int,
  to: Int,
  ref: PlainRef? = none,
  returns: List<PlainShare> = [],

  // An acknowledgement lists the positions of the messages that it covers.
  covers: List<Int>? = none,
  is_accepted: Bool = false,
  is_acknowledged: Bool = false,
  resends: Int = 0,
  waited: Int = 0,  // Its sender's ticks since it was last taken.
}

pub data Plain {
  fresh_weight: Int,
  batch_size: Int,
  resend_wait: Int?,
  limit: Int?,
  issuers: List<Issuer> = [],
  refs: List<PlainRef> = [],
  open_batches: List<PlainMessage> = [],
  messages: List<PlainMessage> = [],

  // Each is a node, and a peer that it owes an acknowledgement.
  owed: Set<(Int, Int)> = Set(),
}

pub fn Plain.weight_of(self, issuer: Int) -> Int {
  var shares = @refs.map(ref => ref.share) + @issuers.filter_map(one => one.holds)
  for message in @open_batches + @messages {
    shares.extend(message.returns)
    if message.ref is some(ref) { shares.push(ref.share) }
  }

  shares.filter(share => share.issuer == issuer).sum(share => share.weight)
}

// Whether a node holds a reference to the object, or one is on its way.
pub fn Plain.is_reachable(self, object: Int) -> Bool {
  @refs.any(ref => ref.object == object) or @messages.any(message => message.ref?.object == object)
}

pub fn Plain.create(edit self, node: Int) {
  object = @issuers.size
  @issuers.push(Issuer { node, is_forwarder: false })
  share = PlainShare { issuer: object, weight: @fresh_weight }
  @refs.push(PlainRef { object, holder: node, share })
}

pub fn Plain.split(edit self, at: Int) {
  var ref = @refs[at]
  if ref.share.weight == 1 {
    issuer = @issuers[ref.share.issuer]
    if not (issuer.is_forwarder and issuer.node == ref.holder) {
      @issuers.push(Issuer { node: ref.holder, is_forwarder: true, holds: ref.share })
      ref.share.issuer = @issuers.size - 1
    }

    ref.share.weight = @fresh_weight
  }

  @refs[at] = ref
  @refs[at].share.weight = ref.share.weight.ceil_div(2)
  ref.share.weight = ref.share.weight.floor_div(2)
  @refs.push(ref)
}

pub fn Plain.merge(edit self, kept_at: Int, other_at: Int) {
  kept = @refs[kept_at]
  other = @refs[other_at]
  total = kept.share.weight + other.share.weight
  if kept.share.issuer == other.share.issuer and total < 1 << 32 {
    @refs[kept_at].share.weight = total
    _ = @refs.remove(other_at)
  }
}

pub fn Plain.pack(edit self, at: Int, to: Int) {
  ref = @refs.remove(at)
  @messages.push(PlainMessage { from: ref.holder, to, ref: PlainRef { ..ref, holder: to } })
}

pub fn Plain.release(edit self, at: Int) {
  ref = @refs.remove(at)
  @give_back(ref.holder, ref.share)
}

fn Plain.give_back(edit self, from: Int, share: PlainShare) {
  to = @issuers[share.issuer].node
  if to == from {
    if @weight_of(share.issuer) == 0 and @issuers[share.issuer].holds.take() is some(held) {
      @give_back(from, held)
    }

    return
  }

  at = @open_batches.find_where(batch => batch.from == from and batch.to == to) else {
    @open_batches.push(PlainMessage { from, to })
    @open_batches.size - 1
  }

  var returns = @open_batches[at].returns
  if edit returns.first_where(one => one.issuer == share.issuer) is some(earlier) {
    earlier.weight += share.weight
  } else {
    returns.push(share)
  }

  if @limit is some(most) and room_for(returns) > most {
    @messages.push(@open_batches[at])
    returns = [share]
  }

  @open_batches[at].returns = returns
  if returns.size == @batch_size { @messages.push(@open_batches.remove(at)) }
}

// The bytes that a node allows for a batch, so long as every id, slot and generation is under 24.
fn room_for(returns: [PlainShare]) -> Int {
  thresholds = [24, 1 << 8, 1 << 16, 1 << 24, 1 << 32]
  59 + returns.sum(one => 19 + thresholds.count(least => one.weight >= least))
}

pub fn Plain.flush(edit self, node: Int) {
  @messages.append(@open_batches.filter(batch => batch.from == node))
  @open_batches.retain(batch => batch.from != node)

  for (from, to) in @owed.filter(((from, _)) => from == node) {
    covers = @positions(one => one.from == to and one.to == from and one.is_accepted)
    @messages.push(PlainMessage { from, to, covers })
  }

  @owed.retain(((from, _)) => from != node)
}

fn Plain.positions(self, is_wanted: fn(PlainMessage) -> Bool) -> List<Int> {
  List.filled_by(@messages.size, at => at).filter(at => is_wanted(@messages[at]))
}

// The positions of the messages that a node has to keep.
pub fn Plain.unacknowledged(self, node: Int) -> List<Int> {
  if @resend_wait is none { return [] }
  @positions(one => one.from == node and one.covers is none and not one.is_acknowledged)
}

pub fn Plain.tick(edit self, node: Int) {
  for at in @unacknowledged(node) { @messages[at].waited += 1 }
}

// Takes the messages whose wait is up, and returns their positions.
pub fn Plain.resend(edit self, node: Int) -> List<Int> {
  wait = @resend_wait else return []
  due = @unacknowledged(node).filter(at => {
    @messages[at].waited >= wait * [1, 2, 4, 8][min(@messages[at].resends, 3)]
  })

  for at in due {
    @messages[at].resends += 1
    @messages[at].waited = 0
  }

  due
}

pub fn Plain.deliver(edit self, at: Int) {
  if copy @messages[at].covers is some(covered) {
    for one in covered { @messages[one].is_acknowledged = true }
    return
  }

  @messages[at].is_accepted = true
  if @resend_wait is not none { @owed.add((@messages[at].to, @messages[at].from)) }
  if @messages[at].ref.take() is some(ref) { @refs.push(ref) }
  while not @messages[at].returns.is_empty() {
    share = @messages[at].returns.remove(0)
    @give_back(@messages[at].to, share)
  }
}
