test "a value stays until the last of its weight is credited" {
  var ledger = Ledger<Text>.new()
  handle = ledger.open("map", 8)
  expect ledger.credit(handle, 7) is none
  expect ledger.get(handle) == "map" and ledger.weight_of(handle) == 1
  expect ledger.credit(handle, 1) == "map"
  expect ledger.get(handle) is none and ledger.weight_of(handle) == 0 and ledger.size == 0
}

test "a slot is reused under a new handle" {
  var ledger = Ledger<Text>.new()
  first = ledger.open("map", 8)
  _ = ledger.credit(first, 8)
  second = ledger.open("key", 4)
  expect second.slot == first.slot
  expect ledger.get(second) == "key" and ledger.weight_of(second) == 4
  expect ledger.get(first) is none and ledger.weight_of(first) == 0
}

// No other test gets this far, so it starts just short of the limit.
test "a slot is retired before its generation can wrap around" {
  var ledger = Ledger<Int>.new()
  _ = ledger.credit(ledger.open(1, 1), 1)
  ledger.slots[0].generation = last_generation - 1
  _ = ledger.credit(ledger.open(2, 1), 1)
  expect ledger.open(3, 1).slot == 1
}
