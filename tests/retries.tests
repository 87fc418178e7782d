// How many pages a class's refusals can draw to it.

import ./relay { Relay, photo_class, photo_size, text_size }

const photos = 1

test "one retried photo gets one page, and the texts keep the rest" {
  var relay = Relay.new([photo_class])
  expect relay.offer(photo_size, 1000).is_empty()
  _ = relay.settle()
  figures = relay.memory.figures(photos)
  expect (figures.pages, figures.free_slots, figures.refusals) == (1, 4, 1000)

  expect relay.offer(photo_size, 1).size == 1
  _ = relay.settle()
  expect relay.memory.figures(photos).pages == 1
  expect relay.offer(text_size, 2000).size == 2000
}
