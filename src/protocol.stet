// The lines that clients and the broker exchange. README.md describes them.
import ./broker { SubscriberId }
import ./name { Name }
import ./roster { Serial }
import ./topic { Cap, Message, Number }

pub const max_message_size = 64 << 10

// This leaves room for the command, a serial and the topic's name.
pub const max_line_size = max_message_size + 256

pub type Request =
  | publish(topic: Name, message: Message)
  | attach(SubscriberId)
  | acknowledge(Number)
  | sign_in(token: Text)
  | set_cap(SubscriberId, Cap)
  | drop(SubscriberId)
  | status(topic: Name)
  | register(publisher: Name)
  | send(Serial, topic: Name, message: Message)
  | publishers
  | forget(publisher: Name)
  | remove(topic: Name)

// Why the broker closes a connection, which it says in a last line.
pub type Farewell =
  | bad_request
  | too_long
  | bad_token
  | replaced
  | cut_loose
  | dropped
  | unavailable
  | stopping

// Parses a line whose ending has been removed.
pub fn parse(line: [u8]) -> Request fails Farewell {
  claim if succeeds and result is :publish(topic, message) {
    line == "PUB ".bytes + topic.bytes + [' '] + message and not message.has('\r')
  }

  claim if succeeds and result is :send(_, topic, message) {
    spec serial = line[5..].cut(' ').0
    line == "SEND ".bytes + serial + [' '] + topic.bytes + [' '] + message and not message.has('\r')
  }

  // Many clients take a CR for the end of a line, so with one a message could forge a second line.
  if line.has('\r') { fail Farewell.bad_request }

  if line.strip_prefix("PUB ") is some(rest) {
    (topic, message) = split_message(rest)
    return :publish(parse_name(topic), message)
  }

  if line.strip_prefix("SEND ") is some(numbered) and numbered.cut(' ') is (serial, some(rest)) {
    (topic, message) = split_message(rest)
    return :send(parse_number(serial), parse_name(topic), message)
  }

  match (line.utf8() else fail Farewell.bad_request).words().list() {
    ["SUB", topic, subscriber] => :attach(parse_id(topic, subscriber))
    ["ACK", number] => :acknowledge(parse_number(number))
    ["AUTH", token] => :sign_in(token)
    ["CAP", topic, subscriber, cap] => :set_cap(parse_id(topic, subscriber), parse_number(cap))
    ["DROP", topic, subscriber] => :drop(parse_id(topic, subscriber))
    ["STATUS", topic] => :status(parse_name(topic))
    ["AS", publisher] => :register(parse_name(publisher))
    ["PUBLISHERS"] => :publishers
    ["FORGET", publisher] => :forget(parse_name(publisher))
    ["REMOVE", topic] => :remove(parse_name(topic))
    else => fail Farewell.bad_request
  }
}

// Splits the end of a line into a topic's name and a message.
fn split_message(rest: [u8]) -> ([u8], [u8]) fails Farewell {
  (topic, some(message)) = rest.cut(' ') else fail Farewell.bad_request
  if message.size > max_message_size { fail Farewell.too_long }
  (topic, message)
}

fn parse_id(topic: Str, subscriber: Str) -> SubscriberId fails Farewell {
  SubscriberId { topic: parse_name(topic), name: parse_name(subscriber) }
}

fn parse_number(word: [u8]) -> Number fails Farewell {
  word.parse_digits(10) else fail Farewell.bad_request
}

fn parse_name(word: [u8]) -> Name fails Farewell {
  text = word.utf8() else fail Farewell.bad_request
  Name.of(text) else fail Farewell.bad_request
}
