fn Topic.publish_several(edit self, count: Int) {
  for _ in 0..count { _ = @publish("message {@last() + 1}".bytes) }
}

test "a topic with no subscribers keeps nothing, and a new subscriber starts at its end" {
  var topic = Topic()
  topic.publish_several(3)
  expect topic.removed == 3 and topic.kept.is_empty()
  expect topic.attach("ann") == 3
}

test "messages are kept from the slowest cursor on" {
  var topic = Topic()
  expect topic.attach("ann") == 0 and topic.attach("bo") == 0
  topic.publish_several(5)
  expect topic.acknowledge("ann", 4) == 4 and topic.removed == 0
  expect topic.acknowledge("bo", 2) == 2 and topic.removed == 2
  expect topic.acknowledge("bo", 5) == 5 and topic.removed == 4
  expect topic.kept[0] == "message 5"
}

test "a cursor doesn't go back, or past the end" {
  var topic = Topic()
  _ = topic.attach("ann")
  topic.publish_several(3)
  expect topic.acknowledge("ann", 2) == 2 and topic.acknowledge("ann", 1) == 2
  expect topic.acknowledge("ann", 4) fails :past_the_end
  expect topic.acknowledge("bo", 1) fails :unknown_subscriber
  expect topic.attach("ann") == 2
}

test "a full topic takes no new subscriber, but its own can still attach" {
  var topic = Topic()
  for index in 0..10_000 { _ = topic.attach("subscriber-{index}") }
  expect topic.attach("ann") fails :too_many_subscribers
  expect topic.attach("subscriber-0") == 0
}
