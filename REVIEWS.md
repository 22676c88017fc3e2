# Reviews

## 2027-01-07, at 8cf83f5
I ran the built broker on real sockets, and found one bug.

### Bug: a subscriber that acknowledges each short message is reset, or loses its backlog
Both cases begin like this, with no data. An operator sends `CAP t ann CAP`, and `PUB t x` is sent
1,000,000 times. Then `ann` connects with default socket buffers and sends `SUB t ann`. She reads
one line at a time through an 8 KB buffer, and sends `ACK n` after each `MSG n`, without waiting
for its reply.

**She loses messages while she's within her cap.** CAP is 1000000. She works through 27,000
messages, about 200 every 20 ms, and then pauses. Ten seconds later, `PUB t x` is sent 25,000 times.
- Right: she has acknowledged 27,000 of 1,025,000, so her lag is 998,000 and nothing after 27,000 is
  removed (SPEC.md, and rule 2 in NOTES.md).
- Seen: after the ten seconds, with the broker idle, `STATUS t` still gave her cursor as 22200.
  After the publishes it gave `OK 1025000 0 1` and `loose`. When she read on, she got
  `SKIP 61441 1025000` and `BYE cut_loose`.

**She's reset though she never stops reading or acknowledging.** CAP is 10000000. She takes a steady
20 ms over each message, and nothing else is published.
- Right: she stays attached. README.md says that "a subscriber's requests count as progress too",
  and asks only for an `ACK` once a minute.
- Seen: her cursor stopped at 22170 after about 450 seconds. At 513 seconds her connection was
  reset, with no `BYE`. Her last `ACK` was 25292, so the next attach repeats 3,122 messages that she
  had acknowledged.
- To see it in a minute, take the first 22,500 at the faster pace above, and then 10 a second.

Empty messages were reset in the same way. `ACK`s were also left waiting by the thousand with
messages of 4 bytes, of 8 bytes if she read 64 KB at a time, and of 20 and 36 bytes if she read 1 MB
at a time. I didn't see that with 100 bytes.

### For the owner to decide
README.md or NOTES.md allows each of these, but they could hurt a user. The worst is first.
1. **Removed names can fill the broker for good.** Under `STET_MEMORY=100M`, with default options, I
   published once to each of `job-0`, `job-1` and so on, and removed them, 20,000 at a time. After
   about 1 million names and 7 seconds, `PUB orders x` to an existing topic got `ERR full`, and so
   did a new subscriber. Nothing was kept and there was only one topic, so there was nothing left to
   clear away, and a restart didn't help. Under 400M it took 3.8 million names. This is the price in
   NOTES.md's open question, and it brings back the fault that `--max-topics` was added for.
2. **Subscribers that come back take the broker past its memory limit.** With `STET_MEMORY=512M` and
   `--max-connections 256`, as README.md advises, I published 1,000-byte messages until `ERR full`
   while 254 subscribers were away. They then attached, read and acknowledged. The process reached
   575 MB, or 1,090 MB with 998 subscribers and the default limit on connections. It kept running,
   but a container of that size wouldn't have had room for it.
3. **One burst can cost an attached subscriber all of it.** With a cap of 10, 11 `PUB`s in one write
   all got `OK`, and an attached, idle subscriber got only `SKIP 1 11` and `BYE cut_loose`. With a
   cap of 0, a single `PUB` does that.
4. **Any client can discard another's backlog.** A stranger sent `SUB` with an existing name, and
   `ACK` with the last number, and the kept messages were gone.
5. **A full disk stops reading too.** `SUB` by an existing subscriber got `ERR full`, so it couldn't
   read what was kept for it.
6. **A log that's cut short after a kill loses confirmed messages.** I cut the file to 30%, and the
   broker started with 603 of 2,000 messages, so their numbers would be used again. Its log spoke
   only of 59 torn bytes. After a clean stop, the same cut was refused with exit code 4.
7. **Millions of tiny messages can leave little room until a restart.** Under `STET_MEMORY=150M`,
   after 4.2 million empty ones, publishes were refused from 16% of the limit and not 70%.
8. **An operator that drops its own subscription gets no `OK`.** `DROP t me`, `REMOVE t` and
   `PUB u x` in one write got only `BYE dropped`, yet all three took effect. `FORGET` of one's own
   name gets its `OK` first.

### Tried, and found right
- 200 random runs against a model of my own, with `REMOVE` and reuse, odd names and message bytes,
  the largest messages and caps, and kills and stops with other options.
- 4 named publishers, 3 subscribers and an operator removing topics, all at once through 18 kills.
  Each message arrived under one number and in order, and every freed place stayed freed.
- The previous build's data, with memory full of topics, and then removing them all.
- Room coming back when one of two interleaved topics is drained, and `ACK`s with memory full.
- A quiet publisher during floods of `DROP` and `CAP`, and while 990 subscribers caught up. It
  waited at most 0.41 seconds.
- A limit on file size in place of a full disk, a second broker on the same data, a data file that
  was emptied or deleted, the folder replaced while in use, bad requests, and README.md's examples.

### What's called proved
In a scratch copy I made three slips at once, and all 141 claims were still proved. README.md now
calls these only tested.
- The reply to an `ACK` moves the connection back to that number and puts it to rest, so messages
  are repeated or held up.
- A `REMOVE` that's refused as `in_use` is answered with `OK`.
- `Broker.execute_entry` runs each command twice.
