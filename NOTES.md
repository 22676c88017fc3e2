# Notes

## Rules that must always hold
1. My cursor only moves forward, and never passes the topic's last number.
2. While I'm within my lag cap, no message is removed until I've acknowledged it.
3. When I resume, I get every kept message after my cursor exactly once and in order, and I'm told
   of any gap.
4. A message isn't kept once everyone has acknowledged it or has been cut loose.
5. A topic numbers its messages 1, 2, 3 and so on, and a number never stands for two messages,
   even if the topic is removed and begun again.
6. What the broker has confirmed or delivered, including a place that it has freed, outlasts a crash
   or a power failure. What it refused stays undone, whatever options it restarts with.
7. A slow, broken or flooding client doesn't hold up the others, including those that are just
   connecting.
8. Only an operator can take the number of topics past the limit, and the limit never stops a topic
   that exists.
9. If I go on from the serial that I'm told, each of my messages is published exactly once and in my
   order, through crashes, lost connections and another connection's taking my name.
10. Every rule that holds for a `PUB` holds for a `SEND`.
11. Only an operator can remove a topic, and never one that has a subscriber.
12. No removal takes the number of removed names past the limit.
13. If I read and acknowledge promptly, the broker's own delay never cuts me loose or resets me,
    whatever else I send. That has two bounds:
    - If I flood the broker with other requests, publishers wait for me only up to README.md's limit
      of 2,048 of my turns, of which each message that I acknowledge earns 4 back.
    - A burst larger than my cap can cut me loose even while I'm attached. A flood can be such a
      burst if my cap is under about 2,000, and so can my own publishes to my topic.
14. What fitted in the memory limit before a restart fits after it.

## Other rules
**Cursors and caps**
- A subscriber exactly at its cap is within it. A cap of 0 holds no messages.
- An attached subscriber that's over its cap is still served from what's kept for others. It's told
  and disconnected only when a message that it hasn't been sent is removed.
- A subscriber that's over its cap holds messages again as soon as an acknowledgment, a higher cap
  or attaching again brings it within the cap.
- A skip doesn't move the cursor, so it's reported at each attach until it's acknowledged.
- A subscriber may acknowledge messages that this connection hasn't been sent. They're then passed
  over, with no skip.

**Names**
- Once a connection has been replaced or dropped, as a subscriber or as a publisher, no more of its
  acknowledgments take effect.
- If a failing disk leaves it unknown whether a `DROP`, a `FORGET` or an `AS` was saved, the
  connection that had the name is disconnected with `BYE unavailable`, as the one that asked is.
- An operator that forgets its own publisher's name gets `OK`, and then `BYE dropped`. One that
  drops its own subscription gets only `BYE dropped`.
- An `AS` that's refused leaves its connection free to try again, and replaces nobody.
- A name that's used again after `DROP` is a new subscriber.
- A removed topic's `STATUS` shows its last number, and a new subscriber starts there.

**Serving clients**
- Publishers that flood a topic take turns. In every other round, a client with a single request
  goes ahead of them, and so does a subscriber that publishers are waiting for.
- A subscriber that publishers are waiting for can still publish to a topic that's waiting for
  another, if it's at least as near to being cut loose. So relays never wait for each other in a
  ring.
- While there's a free place, a new client is answered within 2 seconds.
- A client that closes its sending side still gets its replies and its backlog, if it reads fast
  enough to show progress. An unfinished last line is ignored.
- While memory is full, an operator can still change a cap or drop a subscriber.
