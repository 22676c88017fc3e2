// One topic, and the rules for changing it.

// A message's number, or 0 for the place before the first message.
pub type Number = Int where it >= 0

pub type Topic { pub readonly last: Number = 0 }

pub fn Topic.new(last: Number = 0) -> Topic { Topic { last } }

// Returns the message's number. Nobody can subscribe yet, so the message isn't kept.
pub fn Topic.publish(edit self, _message: [u8]) -> Number {
  @last += 1
  @last
}
