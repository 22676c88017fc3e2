import tasks

fn Topic.publish_several(edit self, count: Int) {
  for _ in 0..count { _ = @publish("message {@last() + 1}".bytes) }
}

test "a topic with no subscribers keeps nothing, and a new subscriber starts at its end" {
  var topic = Topic()
  topic.publish_several(3)
  expect topic.removed == 3 and topic.kept.is_empty()
  expect topic.attach("ann", 100) == 3
}

test "messages are kept from the slowest cursor on" {
  var topic = Topic()
  expect topic.attach("ann", 100) == 0 and topic.attach("bo", 100) == 0
  topic.publish_several(5)
  expect topic.acknowledge("ann", 4) == 4 and topic.removed == 0
  expect topic.acknowledge("bo", 2) == 2 and topic.removed == 2
  expect topic.acknowledge("bo", 5) == 5 and topic.removed == 4
  expect topic.kept.get(0)?.utf8_lossy() == "message 5"
}

test "messages are released when the slowest is dropped, and another takes its place" {
  var topic = Topic()
  names: List<Name> = ["ann", "bo", "cy"]
  slowest = each(0..3)
  for name in names { _ = topic.attach(name, 100) }
  topic.publish_several(5)
  for index, name in names {
    _ = topic.acknowledge(name, if index == slowest { 1 } else { 4 })
  }

  expect topic.removed == 1
  topic.drop_subscriber(names[slowest])
  expect topic.removed == 4
}

test "a cursor doesn't go back, or past the end" {
  var topic = Topic()
  _ = topic.attach("ann", 100)
  topic.publish_several(3)
  expect topic.acknowledge("ann", 2) == 2 and topic.acknowledge("ann", 1) == 2
  expect topic.acknowledge("ann", 4) fails :past_the_end
  expect topic.acknowledge("bo", 1) fails :unknown_subscriber
  expect topic.attach("ann", 100) == 2
}

test "a full topic takes no new subscriber, but its own can still attach" {
  var topic = Topic()
  for index in 0..10_000 { _ = topic.attach("subscriber-{index}", 100) }
  expect topic.attach("ann", 100) fails :too_many_subscribers
  expect topic.attach("subscriber-0", 100) == 0
}

// ## Lag caps

test "a subscriber holds messages back at its cap, and no longer once it's past it" {
  var topic = Topic()
  _ = topic.attach("ann", 2)
  topic.publish_several(2)
  expect topic.removed == 0
  topic.publish_several(1)
  expect topic.removed == 3
  topic.publish_several(1)
  expect topic.removed == 4 and topic.subscribers["ann"].cursor == 0
}

test "a subscriber that was cut loose still gets what's kept for others" {
  var topic = Topic()
  _ = topic.attach("ann", 1)
  _ = topic.attach("bo", 100)
  topic.publish_several(4)
  _ = topic.acknowledge("bo", 2)
  batch = topic.read("ann", 0)
  expect batch.skip == Skip { first: 1, last: 2 }
  expect batch.after == 2
    and batch.messages.map(message => message.utf8_lossy()) == ["message 3", "message 4"]
}

test "a subscriber holds messages back again once it has attached or caught up" {
  var topic = Topic()
  _ = topic.attach("ann", 2)
  topic.publish_several(9)
  _ = if each(true, false) { topic.attach("ann", 100) } else { topic.acknowledge("ann", 9) }
  topic.publish_several(2)
  expect topic.removed == 9
  topic.publish_several(1)
  expect topic.removed == 12
}

test "a lower cap cuts a subscriber loose at once, and a higher one takes it back" {
  var topic = Topic()
  expect topic.set_cap("ann", 5) == 0
  topic.publish_several(3)
  expect topic.set_cap("ann", 2) == 0 and topic.removed == 3
  expect topic.set_cap("ann", 4) == 0
  topic.publish_several(1)
  expect topic.removed == 3 and topic.skip_after(0) == Skip { first: 1, last: 3 }
}

// ## Memory

type Stride = Int where 1 <= it <= 5_000
type Remnant = Int where 0 <= it <= 200

// Makes forty topics in turn, and returns whether they fit in the memory that a few full ones take.
fn fit_together(make_topic: fn() -> Topic) -> Bool {
  tasks.isolated(
    limits: tasks.Limits { memory: 4 << 20 },
    () => List.filled_by(40, _ => make_topic()).size == 40,
  ) catch _ {
    false
  }
}

test "a topic gives back a backlog's memory, however it's acknowledged" (
  stride: Stride,
  remnant: Remnant,
) {
  expect fit_together(() => {
    var topic = Topic()
    _ = topic.attach("ann", 10_000)
    for _ in 0..10_000 { _ = topic.publish([]) }
    while topic.kept.size > remnant {
      _ = topic.acknowledge("ann", min(topic.removed + stride, 10_000 - remnant))
    }

    topic
  })
}

test "a topic gives back the memory of the subscribers that it drops" {
  remnant = each(0, 1, 100)
  expect fit_together(() => {
    var topic = Topic()
    for index in 0..2_000 { _ = topic.attach("s{index}", 1) }
    for index in remnant..2_000 { topic.drop_subscriber("s{index}") }
    topic
  })
}
