// Every name that a topic has had. A removed topic leaves its last number behind, so that no number
// stands for a second message if the name is used again.
import ./name { Name }
import ./refusal { Refusal }
import ./topic { Number, Topic }

pub type Limit = Int where it >= 0

pub const no_limit = Int.max_value()

pub data Limits {
  max_topics: Limit = no_limit,   // From this many topics on, only an operator can begin another.
  max_removed: Limit = no_limit,  // From this many removed names on, no topic can be removed.
}

// A removal changes its listing in place, and frees the box. If it added to a Map instead, that
// could double while memory is full, and the engine would then undo the removal.
pub type Listing = open(Box<Topic>) | removed(last: Number)

pub type Catalog {
  pub readonly listings: Map<Name, Listing> = Map(),
  pub readonly size: Size = 0,  // how many topics there are, which leaves out the removed ones
}
  claim @size == @listings.values().count(listing => listing is :open(_))

pub fn Catalog.new() -> Catalog { Catalog {} }

pub fn Catalog.has(self, topic_name: Name) -> Bool { @listings.get(topic_name) is some(:open(_)) }

pub fn Catalog.removed_names(self) -> Int {
  claim result == @listings.values().count(listing => listing is :removed(_))

  @listings.size - @size
}

pub fn Catalog.get(self, topic_name: Name) -> edit Topic? {
  if edit @listings.get(topic_name) is some(:open(boxed)) { boxed.value } else { none }
}

// The topic's last number, even if it has been removed.
pub fn Catalog.last(self, topic_name: Name) -> Number {
  match @listings.get(topic_name) {
    some(:open(boxed)) => boxed.value.last()
    some(:removed(last)) => last
    none => 0
  }
}

pub fn Catalog.may_open(self, topic_name: Name, limits: Limits) -> Bool {
  @size < limits.max_topics or @has(topic_name)
}

// A topic begins when it's first used, and again when it's used after a removal.
pub fn Catalog.open(edit self, topic_name: Name) -> edit Topic {
  // A name that's new is like one that was removed before its first message: it has no place yet,
  // and its next number is 1. Entering it as that lets both begin in one way, with one lookup.
  edit listing = @listings.get_or_insert(topic_name, :removed(0))
  if listing is :removed(last) {
    listing = :open(Box.of(Topic(last)))
    @size += 1
  }

  if edit listing is :open(boxed) { boxed.value } else { panic("it has just been opened") }
}

pub fn Catalog.remove(edit self, topic_name: Name, limits: Limits) fails Refusal {
  found = @get(topic_name) else fail Refusal.unknown_topic
  if not found.subscribers.is_empty() { fail Refusal.in_use }
  if @removed_names() >= limits.max_removed { fail Refusal.too_many_removed }
  @listings[topic_name] = :removed(found.last())
  @size -= 1
}

// ## Loading a snapshot

pub fn Catalog.restore(edit self, topic_name: Name, take listing: Listing) {
  require not @listings.has(topic_name)

  if listing is :open(_) { @size += 1 }
  @listings[topic_name] = listing
}

pub fn Catalog.newest(self) -> edit Topic {
  if edit @listings.value_at(@listings.size - 1) is :open(boxed) {
    boxed.value
  } else {
    panic("a topic's rows follow its own")
  }
}
