// Handles as an importing program compares them, and keeps them in sets and maps.

import ./relay { Relay, numbered, photo_class, photo_size, text_size }

test "the same bytes in the same slot get a different handle" {
  var relay = Relay.new([photo_class])
  first = relay.memory.put("all is well")
  expect relay.memory.remove(first)
  second = relay.memory.put("all is well")
  copies = [first, second]
  expect first != second and first == copies[0] and second == copies[1]
  expect Set.of([first, second]).size == 2 and Set.of([first, second, first]).size == 2
}

test "a handle still finds its entry in a map after its message has moved" {
  var (relay, kept) = Relay.thinned([photo_class], stride: 64)
  handles = kept.keys()
  expect relay.offer(photo_size, 1).is_empty()
  expect relay.settle().map(transfer => transfer.messages_moved) == [1]
  expect handles.size == 64
  for n, handle in handles {
    expect kept.get(handle) == 64 * n
    expect relay.memory.get(handle) == numbered(64 * n, text_size).bytes
  }
}
