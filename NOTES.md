# Notes

## Open questions
- **Does a topic with no subscribers keep its messages?** The spec discards what every subscriber
  has acknowledged, so such a topic keeps nothing. An operator can register a subscriber before it
  first attaches.
- **Where does a new subscriber start?** After the topic's last message, so that what it gets
  doesn't depend on how slow the others are.
- **Can a subscriber that was cut loose come back?** Yes. When it attaches again it's told what it
  missed and gets all that's still kept. The skipped messages no longer count toward its lag.
- **Must publishers and subscribers sign in?** The spec says only that subscribers attach by name,
  so they don't, and any client can act as any subscriber. Operators need a token.
- **Should one client be limited to a share of the connections?** The spec gives no quota, and
  clients have no identity, so there's none. Rule 7 stops there: see Limits in README.md.
- **May an unused topic be removed, or the number of topics be limited?** A removed topic would use
  its numbers again, against rule 5, so all are kept. Any client can therefore fill the broker for
  good by publishing to new names. The alternative is that only an operator creates a topic.
- **Should fewer connections be served when memory is small?** The spec gives no sizes, so it's
  always 1,000, and their buffers can take the broker past a limit under 2 GB.
- **Should a full disk leave room for draining?** It doesn't, since a `SUB`, `ACK` or `DROP` has to
  be saved (rule 6). The alternative is a limit on the data's size, at which only publishes stop.

## Rules that must always hold
1. My cursor only moves forward, and never passes the topic's last number.
2. While I'm within my lag cap, no message is removed until I've acknowledged it.
3. When I resume, I get every kept message after my cursor exactly once and in order, and I'm told
   of any gap.
4. A message isn't kept once everyone has acknowledged it or has been cut loose.
5. A topic numbers its messages 1, 2, 3 and so on, and a number never stands for two messages.
6. What the broker has confirmed or delivered outlasts a crash or a power failure.
7. A slow or broken client doesn't hold up the others.

## Other rules
- A subscriber exactly at its cap is within it. A cap of 0 holds nothing back.
- Lag counts every unacknowledged message, sent or not. So a burst larger than the cap can cut loose
  even an attached subscriber.
- An attached subscriber that's over its cap is still served from what's kept for others. It's told
  and disconnected only when a message that it hasn't been sent is removed.
- A subscriber that's over its cap holds messages back again as soon as an acknowledgment, a higher
  cap or attaching again brings it within the cap.
- A skip doesn't move the cursor, so it's reported at each attach until it's acknowledged.
- A subscriber may acknowledge messages that this connection hasn't been sent. They're then passed
  over, with no skip.
- Once a connection has been replaced or dropped, no more of its acknowledgments take effect.
- If a failing disk leaves it unknown whether a `DROP` was saved, the subscriber is disconnected
  with `BYE unavailable`, as the operator is.
- A name that's used again after `DROP` is a new subscriber. A topic is never removed.
- When publishers flood a topic, they take turns and are slowed to the pace at which a prompt
  subscriber can be served.
- A client that closes its sending side still gets its replies and its backlog. An unfinished last
  line is ignored.
- While memory is full, an operator can still change a cap or drop a subscriber, but can't add one.
