// A plain model of the broker's rules, for tests to compare it with. It shares no code with the
// broker, and it looks at each message and each subscriber separately.

pub type Subject = orders | mail
pub type Person = ann | bo | cy
pub type Small = Int where 0 <= it <= 4

pub const default_cap = 3

pub data Member { cursor: Int, cap: Int, excused: Int = 0 }

// One topic. A message is known by its number.
pub data Model {
  has_begun: Bool = false,
  was_ever_removed: Bool = false,
  last: Int = 0,
  kept: List<Int> = [],
  members: Map<Person, Member> = Map(),
}

pub fn message_text(subject: Subject, number: Int) -> Text { "{subject.name} #{number}" }

pub fn Model.is_holding(self, member: Member) -> Bool {
  var owed = 0
  for number in 1..=@last {
    if number > member.cursor and number > member.excused { owed += 1 }
  }

  owed <= member.cap
}

fn Model.is_held(self, number: Int) -> Bool {
  @members.any((_, member) => @is_holding(member) and member.cursor < number)
}

fn Model.discard(edit self) { @kept = @kept.filter(number => @is_held(number)) }

// The first and the last of the messages after this one that are gone.
pub fn Model.gap_after(self, reached: Int) -> (Int, Int)? {
  var gone = List<Int>()
  for number in reached + 1..=@last {
    if not @kept.has(number) { gone.push(number) }
  }

  (try gone.first(), try gone.last())
}

// Whether a publish or an attach is refused, since it would begin one topic too many.
pub fn is_one_too_many(models: [Model], subject: Subject, max_topics: Int) -> Bool {
  not models[Int(subject)].has_begun and models.count(model => model.has_begun) >= max_topics
}

// Whether there are too many removed names for another. One that's been used again doesn't count.
pub fn has_most_removed(models: [Model], max_removed: Int) -> Bool {
  models.count(model => model.was_ever_removed and not model.has_begun) >= max_removed
}

pub fn Model.publish(edit self) -> Int {
  @has_begun = true
  @last += 1
  @kept.push(@last)
  @discard()
  @last
}

// This and the next two return the cursor.
pub fn Model.attach(edit self, person: Person) -> Int {
  @has_begun = true
  edit member = @members.get_or_insert(person, Member { cursor: @last, cap: default_cap })
  member.excused = (@kept.first() else @last + 1) - 1
  member.cursor
}

pub fn Model.acknowledge(edit self, person: Person, number: Int) -> Int {
  @members[person].cursor = max(@members[person].cursor, number)
  @discard()
  @members[person].cursor
}

pub fn Model.set_cap(edit self, person: Person, cap: Int) -> Int {
  @has_begun = true
  @members.get_or_insert(person, Member { cursor: @last, cap }).cap = cap
  @discard()
  @members[person].cursor
}

// Returns whether there was such a subscriber.
pub fn Model.drop(edit self, person: Person) -> Bool {
  was_there = @members.swap_remove(person) is not none
  @discard()
  was_there
}

// Returns the reason for a refusal, or none if the topic is removed. Its numbers stay used.
pub fn Model.remove(edit self, is_at_limit: Bool) -> Text? {
  if not @has_begun { return "unknown_topic" }
  if @members.size > 0 { return "in_use" }
  if is_at_limit { return "too_many_removed" }
  @has_begun = false
  @was_ever_removed = true
  none
}

// The serials that have been published for each publisher, in order.
pub data Ledger { published: Map<Person, List<Int>> = Map() }

pub fn Ledger.last(self, person: Person) -> Int { @published[person].last() else 0 }

// Returns the serial that the publisher is told.
pub fn Ledger.register(edit self, person: Person) -> Int {
  if not @published.has(person) { @published[person] = [] }
  @last(person)
}

// Mostly the next serial, and sometimes the last or the one after next.
pub fn Ledger.pick_serial(self, person: Person, choice: Small) -> Int {
  @last(person) + [1, 1, 1, 0, 2][choice]
}

// Returns the reason for a refusal, or none if the message is to be published.
pub fn Ledger.send(edit self, person: Person, serial: Int, is_topic_refused: Bool) -> Text? {
  if serial == 0 or @published[person].has(serial) { return "duplicate" }
  if serial != 1 and not @published[person].has(serial - 1) { return "out_of_order" }
  if is_topic_refused { return "too_many_topics" }
  @published[person].push(serial)
  none
}

// Returns whether there was such a publisher.
pub fn Ledger.forget(edit self, person: Person) -> Bool {
  @published.swap_remove(person) is not none
}
