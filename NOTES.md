# Notes

## Open questions
- How long should publishers wait for a subscriber that floods the broker with other requests?
  Rules 7 and 13 clash there, since the broker can't see whether an `ACK` lies further on in the
  flood. It gives rule 13 the benefit of the doubt up to the limit in README.md, which is a second
  or two without an `ACK`, and then lets the subscriber be cut loose.
- Should rule 13 outrank the rule below that a burst larger than the cap can cut loose an attached
  subscriber? It doesn't today, so a flood can still do that to one whose cap is under about 2,000,
  and so can a subscriber's own publishes to its topic.

## Rules that must always hold
1. My cursor only moves forward, and never passes the topic's last number.
2. While I'm within my lag cap, no message is removed until I've acknowledged it.
3. When I resume, I get every kept message after my cursor exactly once and in order, and I'm told
   of any gap.
4. A message isn't kept once everyone has acknowledged it or has been cut loose.
5. A topic numbers its messages 1, 2, 3 and so on, and a number never stands for two messages,
   even if the topic is removed and begun again.
6. What the broker has confirmed or delivered outlasts a crash or a power failure, and what it
   refused stays undone, whatever options it restarts with.
7. A slow, broken or flooding client doesn't hold up the others, including those that are just
   connecting.
8. Only an operator can take the number of topics past the limit, and the limit never stops a topic
   that exists.
9. If I go on from the serial that I'm told, each of my messages is published exactly once and in my
   order, through crashes, lost connections and another connection's taking my name.
10. Every rule that holds for a `PUB` holds for a `SEND`.
11. Only an operator can remove a topic, and never one that has a subscriber.
12. A place that I was told is freed stays freed through a crash, until a topic takes it.
13. If I read and acknowledge promptly, the broker's own delay never cuts me loose or resets me,
    whatever else I send.
14. What fitted in the memory limit before a restart fits after it.
15. No removal takes the number of removed names past the limit.

## Other rules
- A topic with no subscribers keeps nothing. An operator can add a subscriber before it attaches.
- A subscriber that was cut loose may come back. It's told what it missed and gets all that's still
  kept, and the skipped messages no longer count toward its lag.
- A subscriber exactly at its cap is within it. A cap of 0 holds nothing back.
- Lag counts every unacknowledged message, sent or not. So a burst larger than the cap can cut loose
  even an attached subscriber.
- An attached subscriber that's over its cap is still served from what's kept for others. It's told
  and disconnected only when a message that it hasn't been sent is removed.
- A subscriber that's over its cap holds messages back again as soon as an acknowledgment, a higher
  cap or attaching again brings it within the cap.
- A skip doesn't move the cursor, so it's reported at each attach until it's acknowledged.
- A subscriber may acknowledge messages that this connection hasn't been sent. They're then passed
  over, with no skip.
- Once a connection has been replaced or dropped, as a subscriber or as a publisher, no more of its
  acknowledgments take effect.
- If a failing disk leaves it unknown whether a `DROP`, a `FORGET` or an `AS` was saved, the
  connection that had the name is disconnected with `BYE unavailable`, as the one that asked is.
- A name that's used again after `DROP` is a new subscriber.
- A removed topic's `STATUS` still shows its last number, and a new subscriber starts there.
- When publishers flood a topic, they take turns and are slowed to the pace at which a prompt
  subscriber can be served and can acknowledge. While the broker is too busy to keep up with a
  subscriber's requests, its topic takes only 8 messages in a round.
- A client with a single request goes ahead of those that flood its topic, in every other round. So
  does a subscriber that publishers are waiting for.
- A subscriber that publishers are waiting for can still publish to a topic that's waiting for
  another, if it's at least as near to being cut loose. So relays never wait for each other in a
  ring.
- While there's a free place, a new client is answered within 2 seconds.
- A client that closes its sending side still gets its replies and its backlog. An unfinished last
  line is ignored.
- While memory is full, an operator can still change a cap, drop a subscriber or remove a topic, but
  can't add a subscriber.
- An `AS` that's refused leaves its connection free to try again, and replaces nobody.
- An operator that forgets its own connection's name gets `OK`, and then `BYE dropped`.
