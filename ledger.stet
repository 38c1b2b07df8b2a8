// A table of values, each with the weight that its references carry. A value stays until all of
// that weight has been credited. A node keeps one ledger for its objects and one for its
// forwarders.

// A slot that reaches this generation is never used again, since starting over at 0 would give a
// new value the name of an old one.
const last_generation: u32 = 0xffff_ffff

// An amount of weight.
pub type Amount = Int where it >= 1

// Names one value in a ledger. No later value gets the same handle.
pub data Handle { slot: u32, generation: u32 }

// The generation counts the values that have left this slot. `away` is the part of the weight that
// has left this node, and so is the most that messages can bring back.
type Slot<T: Owned> { generation: u32, weight: Int, away: Int, value: T? }

pub type Ledger<T: Owned> { slots: List<Slot<T>>, vacant: List<u32>, pub readonly size: Size }
  // A vacant slot has no weight, and is listed once, so a new value never replaces a live one.
  claim every index in @vacant { index < @slots.size and @slots[index].weight == 0 }
  claim every i in 0..@vacant.size {
    every j in 0..i { @vacant[i] != @vacant[j] }
  }

  // Every slot can be named by a handle.
  claim @slots.size <= 1 << 32

  // A value is kept for just as long as it has weight.
  claim every slot in @slots {
    0 <= slot.away <= slot.weight and (slot.weight > 0) == (slot.value is not none)
  }

pub fn Ledger.new() -> Ledger<T> { Ledger { slots: [], vacant: [], size: 0 } }

// Returns the value itself, or none once it has left.
pub fn Ledger.get(self, handle: Handle) -> edit T? {
  edit slot = try @slots.get(handle.slot)
  if slot.generation == handle.generation { try slot.value } else { none }
}

// Returns the weight that has yet to be credited, which is 0 once the value has left.
pub fn Ledger.weight_of(self, handle: Handle) -> Int {
  slot = @slots.get(handle.slot) else return 0
  if slot.generation == handle.generation { slot.weight } else { 0 }
}

pub fn Ledger.weight_away(self, handle: Handle) -> Int {
  slot = @slots.get(handle.slot) else return 0
  if slot.generation == handle.generation { slot.away } else { 0 }
}

// Whether a value had this handle, and has left.
pub spec fn Ledger.has_left(self, handle: Handle) -> Bool {
  claim if result { @weight_of(handle) == 0 }

  @slots.get(handle.slot) is some(slot) and handle.generation < slot.generation
}

// Adds up a number for each of the values.
pub spec fn Ledger.sum(self, f: fn(T) -> Int) -> Int {
  @slots.sum(slot => if slot.value is some(value) { f(value) } else { 0 })
}

// A sum is 0 if it's 0 for each value that has a handle.
pub proof fn sum_is_zero<T: Owned>(ledger: Ledger<T>, f: fn(T) -> Int) {
  require every handle: Handle {
    if ledger.weight_of(handle) > 0 and ledger.get(handle) is some(value) { f(value) == 0 }
  }

  claim ledger.sum(f) == 0

  prove every at, slot in ledger.slots {
    if slot.value is some(value) { f(value) == 0 }
  } by {
    handle = Handle { slot: u32(at), generation: slot.generation }
    prove ledger.weight_of(handle) > 0 and identical(ledger.get(handle), slot.value)
  }
}

// Whether the two have the same values with the same weights, though more or less may be away.
pub spec fn Ledger.has_same_values(self, before: Ledger<T>) -> Bool {
  every handle: Handle {
    @weight_of(handle) == before.weight_of(handle)
      and @has_left(handle) == before.has_left(handle)
      and identical(@get(handle), before.get(handle))
  }
}

// Whether every value that's here was here before, under the same handle.
pub spec fn Ledger.has_nothing_new(self, before: Ledger<T>) -> Bool {
  every handle: Handle {
    @get(handle) is none or identical(@get(handle), before.get(handle))
  }
}

// Stores a value whose references carry this much weight.
pub fn Ledger.open(edit self, take value: T, weight: Amount) -> Handle {
  claim not (old self).has_left(result) and not @has_left(result)
  claim (old self).weight_of(result) == 0 and @weight_of(result) == weight
  claim identical(@get(result), some(old value))
  claim @leaves_others_alone(old self, result)

  index = @vacant.pop() else { add_slot(edit @slots) }
  edit slot = @slots[index]
  slot.weight = weight
  slot.value = value
  @size += 1
  Handle { slot: index, generation: slot.generation }
}

fn add_slot<T: Owned>(edit slots: List<Slot<T>>) -> u32 {
  index = u32.of(slots.size) else panic("a node has used all 2^32 of its slots")
  slots.push(Slot { generation: 0, weight: 0, away: 0, value: none })
  index
}

// Adds to a value's weight. Returns false, and changes nothing, if the total wouldn't fit in an
// Int.
pub fn Ledger.try_add_weight(edit self, handle: Handle, amount: Amount) -> Bool {
  require @weight_of(handle) > 0

  claim result == ((old self).weight_of(handle) + amount <= Int.max_value())
  claim @weight_of(handle) == (old self).weight_of(handle) + if result { amount } else { 0 }
  claim @leaves_others_alone(old self, handle)

  edit slot = @slots[handle.slot]
  slot.weight = slot.weight.checked_add(amount) else return false
  true
}

// Records that some of a value's weight has left this node.
pub fn Ledger.mark_away(edit self, handle: Handle, amount: Amount) {
  require amount <= @weight_of(handle) - @weight_away(handle)

  @slots[handle.slot].away += amount
}

// Records that some weight is on this node again. Returns false, and changes nothing, if that much
// isn't away.
pub fn Ledger.try_mark_back(edit self, handle: Handle, amount: Amount) -> Bool {
  if amount > @weight_away(handle) { return false }
  @slots[handle.slot].away -= amount
  true
}

// Takes back some of a value's weight. If that was the last of it, removes and returns the value.
pub fn Ledger.credit(edit self, handle: Handle, amount: Amount) -> T? {
  require amount <= @weight_of(handle) - @weight_away(handle)

  claim @weight_of(handle) == (old self).weight_of(handle) - amount
  claim (result is not none) == (@weight_of(handle) == 0)
  claim (result is not none) == @has_left(handle)
  claim identical(if result is none { @get(handle) } else { result }, (old self).get(handle))
  claim @leaves_others_alone(old self, handle)

  edit slot = @slots[handle.slot]
  slot.weight -= amount
  if slot.weight > 0 { return none }

  slot.generation += 1
  if slot.generation < last_generation { @vacant.push(handle.slot) }
  @size -= 1
  slot.value.take()
}

// Whether every value but this one, and its weight, is as it was before.
spec fn Ledger.leaves_others_alone(self, before: Ledger<T>, changed: Handle) -> Bool {
  every other: Handle {
    other == changed
      or (@weight_of(other) == before.weight_of(other)
        and @weight_away(other) == before.weight_away(other)
        and @has_left(other) == before.has_left(other)
        and identical(@get(other), before.get(other)))
  }
}
