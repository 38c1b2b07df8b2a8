test "a copy takes half of a reference's weight" {
  var node = Node<Text>.new(0, Options { fresh_weight: 7 })
  var first = node.create("map")
  second = node.split(edit first)
  expect first.weight() == 4 and second.weight() == 3
  expect second.object == first.object and node.weight_of(first.object) == 7
}

test "an object is freed when its last reference is dropped" {
  var node = Node<Text>.new(0)
  var first = node.create("map")
  object = first.object
  second = node.split(edit first)
  node.release(first)
  expect node.next_freed() is none and node.get(object) == "map"
  node.release(second)
  expect node.next_freed() == Freed { object, value: "map" }
  expect node.next_freed() is none and node.get(object) is none
}

test "only the owner has an object's value" {
  var owner = Node<Text>.new(0), other = Node<Text>.new(1)
  ref = owner.create("map")
  _ = other.create("key")
  if edit owner.get(ref.object) is some(value) { value.add("s") }
  expect owner.get(ref.object) == "maps"
  expect other.get(ref.object) is none and other.weight_of(ref.object) == 0
}

test "a reference that's too light to split gets a forwarder with fresh weight" {
  var node = Node<Text>.new(0, Options { fresh_weight: 4 })
  var light = node.create("map")
  object = light.object
  for _ in 0..2 { node.release(node.split(edit light)) }
  expect light.weight() == 1 and not light.is_forwarded()

  second = node.split(edit light)
  expect light.weight() == 2 and light.is_forwarded()
  expect second.weight() == 2 and second.is_forwarded() and second.object == object
  expect node.weight_of(object) == 1

  node.release(light)
  expect node.next_freed() is none
  node.release(second)
  expect node.next_freed()?.object == object and node.forwarders.size == 0
}

test "a reference that's copied again and again needs only one forwarder" {
  var node = Node<Text>.new(0, Options { fresh_weight: 2 })
  var ref = node.create("map")
  for _ in 0..1000 { node.release(node.split(edit ref)) }
  expect node.forwarders.size == 1
  node.release(ref)
  expect node.next_freed()?.value == "map" and node.forwarders.size == 0
}

test "a forwarder that can count no more weight gets another in front of it" {
  var node = Node<Text>.new(0, Options { fresh_weight: 2 })
  var ref = node.create("map")
  for _ in 0..2 { node.release(node.split(edit ref)) }

  // This stands for billions of other references to the forwarder.
  full = ref.share.account
  expect node.forwarders.try_add_weight(full.handle, Int.max_value() - 1)

  node.release(node.split(edit ref))
  expect node.forwarders.size == 2
  node.give_back(full, Int.max_value() - 1)
  expect node.next_freed() is none
  node.release(ref)
  expect node.next_freed()?.value == "map" and node.forwarders.size == 0
}
