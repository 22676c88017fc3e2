// Why the broker refuses a command, which then changes nothing. The client is sent the case's name
// after `ERR`, so renaming one changes the protocol.
pub type Refusal =
  | unknown_subscriber
  | past_the_end
  | too_many_subscribers
  | too_many_topics
  | full
  | too_many_publishers
  | unknown_publisher
  | duplicate
  | out_of_order
  | unknown_topic
  | in_use
  | too_many_removed
