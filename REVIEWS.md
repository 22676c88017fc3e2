# Reviews

## 2027-01-07, at 8cf83f5
I ran the built broker on real sockets, and found one bug.

### Bug: a subscriber that acknowledges each short message is reset, or loses its backlog
Both cases begin like this, with no data. An operator sends `CAP t ann CAP`, and `PUB t x` is sent
1,000,000 times. Then `ann` connects with default socket buffers and sends `SUB t ann`. She reads
one line at a time through an 8 KB buffer, and sends `ACK n` after each `MSG n`, without waiting
for its reply.

**She loses messages while she's within her cap.** CAP is 1000000. She works through 27,000
messages, about 200 every 20 ms, and then pauses. Ten seconds later, `PUB t x` is sent 25,000 times.
- Right: she has acknowledged 27,000 of 1,025,000, so her lag is 998,000 and nothing after 27,000 is
  removed (SPEC.md, and rule 2 in NOTES.md).
- Seen: after the ten seconds, with the broker idle, `STATUS t` still gave her cursor as 22200.
  After the publishes it gave `OK 1025000 0 1` and `loose`. When she read on, she got
  `SKIP 61441 1025000` and `BYE cut_loose`.

**She's reset though she never stops reading or acknowledging.** CAP is 10000000. She takes a steady
20 ms over each message, and nothing else is published.
- Right: she stays attached. README.md says that "a subscriber's requests count as progress too",
  and asks only for an `ACK` once a minute.
- Seen: her cursor stopped at 22170 after about 450 seconds. At 513 seconds her connection was
  reset, with no `BYE`. Her last `ACK` was 25292, so the next attach repeats 3,122 messages that she
  had acknowledged.
- To see it in a minute, take the first 22,500 at the faster pace above, and then 10 a second.

Empty messages were reset in the same way. `ACK`s were also left waiting by the thousand with
messages of 4 bytes, of 8 bytes if she read 64 KB at a time, and of 20 and 36 bytes if she read 1 MB
at a time. I didn't see that with 100 bytes.

### For the owner to decide
README.md or NOTES.md allows each of these, but they could hurt a user. The worst is first.
1. **Removed names can fill the broker for good.** Under `STET_MEMORY=100M`, with default options, I
   published once to each of `job-0`, `job-1` and so on, and removed them, 20,000 at a time. After
   about 1 million names and 7 seconds, `PUB orders x` to an existing topic got `ERR full`, and so
   did a new subscriber. Nothing was kept and there was only one topic, so there was nothing left to
   clear away, and a restart didn't help. Under 400M it took 3.8 million names. This is the price in
   NOTES.md's open question, and it brings back the fault that `--max-topics` was added for.
2. **Subscribers that come back take the broker past its memory limit.** With `STET_MEMORY=512M` and
   `--max-connections 256`, as README.md advises, I published 1,000-byte messages until `ERR full`
   while 254 subscribers were away. They then attached, read and acknowledged. The process reached
   575 MB, or 1,090 MB with 998 subscribers and the default limit on connections. It kept running,
   but a container of that size wouldn't have had room for it.
3. **One burst can cost an attached subscriber all of it.** With a cap of 10, 11 `PUB`s in one write
   all got `OK`, and an attached, idle subscriber got only `SKIP 1 11` and `BYE cut_loose`. With a
   cap of 0, a single `PUB` does that.
4. **Any client can discard another's backlog.** A stranger sent `SUB` with an existing name, and
   `ACK` with the last number, and the kept messages were gone.
5. **A full disk stops reading too.** `SUB` by an existing subscriber got `ERR full`, so it couldn't
   read what was kept for it.
6. **A log that's cut short after a kill loses confirmed messages.** I cut the file to 30%, and the
   broker started with 603 of 2,000 messages, so their numbers would be used again. Its log spoke
   only of 59 torn bytes. After a clean stop, the same cut was refused with exit code 4.
7. **Millions of tiny messages can leave little room until a restart.** Under `STET_MEMORY=150M`,
   after 4.2 million empty ones, publishes were refused from 16% of the limit and not 70%.
8. **An operator that drops its own subscription gets no `OK`.** `DROP t me`, `REMOVE t` and
   `PUB u x` in one write got only `BYE dropped`, yet all three took effect. `FORGET` of one's own
   name gets its `OK` first.

### Tried, and found right
- 200 random runs against a model of my own, with `REMOVE` and reuse, odd names and message bytes,
  the largest messages and caps, and kills and stops with other options.
- 4 named publishers, 3 subscribers and an operator removing topics, all at once through 18 kills.
  Each message arrived under one number and in order, and every freed place stayed freed.
- The previous build's data, with memory full of topics, and then removing them all.
- Room coming back when one of two interleaved topics is drained, and `ACK`s with memory full.
- A quiet publisher during floods of `DROP` and `CAP`, and while 990 subscribers caught up. It
  waited at most 0.41 seconds.
- A limit on file size in place of a full disk, a second broker on the same data, a data file that
  was emptied or deleted, the folder replaced while in use, bad requests, and README.md's examples.

### What's called proved
In a scratch copy I made three slips at once, and all 141 claims were still proved. README.md now
calls these only tested.
- The reply to an `ACK` moves the connection back to that number and puts it to rest, so messages
  are repeated or held up.
- A `REMOVE` that's refused as `in_use` is answered with `OK`.
- `Broker.execute_entry` runs each command twice.

## 2027-01-07, a second review, at fff6126
I looked where the review above didn't, and found two more bugs. The code hasn't changed since that
review, so its bug is still open too.

### Bug: a prompt subscriber that publishes during a flood is cut loose
Start with no data and `--default-cap 10000`. `ann` sends `SUB in ann`, reads as fast as she can,
and sends `ACK n` after each `MSG n`, without waiting for replies. Then 50 other clients each send
2,000 `PUB in` of 100 bytes, without waiting. Just before `ACK 1000`, she sends one `PUB in yyyyy`
on her own connection, as README.md's first example does.
- Right: she gets every message. NOTES.md says that publishers who flood a topic "are slowed to the
  pace at which a prompt subscriber can be served and can acknowledge", and that a flood doesn't
  hold up other clients (rule 7). She did get all 100,000 when she left that `PUB` out, or sent it
  on a second connection.
- Seen, in 3 runs of 3: her `PUB` got no reply, and nor did any `ACK` after it. She had sent
  `ACK 10752` when she got `SKIP 10753 11264` and `BYE cut_loose`. Once the flood had ended,
  `STATUS in` gave `OK 100000 0 1` and `SUBSCRIBER ann 999 10000 loose`. So she lost 89,248
  messages, and her own was never published. It all took under a second.

It also happened with 30 publishers, though not with 10, and with README.md's cap of 100,000 and 300
publishers. A second client, which acknowledged only every 100th message, was cut loose too.

One publisher is enough if she relays to a topic that nobody else uses. It sent 50,000 messages of
100 bytes, and for each she sent a `PUB out` of 300 bytes and then the `ACK`. She had sent
`ACK 27382` when she was cut loose, with her cursor at 17628. With her `PUB`s on a second
connection, she got all 50,000.

Unlike the first review's bug, this needs no backlog, no short messages and no slow reading.

### Bug: a clean restart takes a working broker past its memory limit
Start with no data and `STET_MEMORY=512M`. An operator sends `CAP t ann 100000000`, and 4,400,000
messages of 16 bytes are published to `t`. `ann` attaches, reads, sends `ACK 3330000` and leaves.
Then 7,400,000 more are published, and all get `OK`. The process now has 331 MB, and `PUB q x` gets
`OK 1`. Stop it with SIGTERM, and start it with the same options.
- Right: it holds the same messages, so it fits in its limit and still takes publishes. README.md
  warns only that tiny messages can leave less room *until* the next start.
- Seen: the process had 522 MB, which a container of that size wouldn't have had room for.
  `PUB q x`, `SUB q new` and `AS new` each got `ERR full`. A second restart changed nothing. There
  was no room again until `ann` had acknowledged 6.4 million of the 8.47 million kept messages.
- For a smaller case, use `128M`, messages of 8 bytes, and 1,200,000, 920,000 and 1,870,000 for the
  three numbers. That went from 91 MB to 136 MB, with the same refusals.

Memory grew in the same way after a kill. It depends on the counts: a backlog of 100-byte messages
grew only from 330 MB to 354 MB, and one that had never been partly acknowledged didn't grow.

### For the owner to decide
README.md allows each of these, but they could hurt a user. The worst is first.
1. **A client that writes and closes loses most of its messages, with no sign.**
   `cat file > /dev/tcp/HOST/PORT` with 100,000 short `PUB`s exited with 0, and under 10,000 were
   published. With 1,000 all were, and with 10,000 it varied, so a script can work until its input
   grows. README.md says only that a request with no reply may not have taken effect.
2. **A small backlog on one topic can hold most of the memory.** Under `128M`, I filled the broker
   with 100-byte messages, of which every 11th went to a second topic, and then drained the first.
   With 4,000-byte messages, it was full again at 32 MB kept. A restart made room for 51 MB more.
3. **A slow subscriber that has closed its sending side doesn't get its backlog,** though NOTES.md
   says that it does. Reading a steady 2 KB a second, it was reset after 160 of 2,000 messages. That
   falls under README.md's rule on progress, but this client can't send the `ACK` that it advises.
   At 25 KB a second, it got all 20 MB.
4. **A snapshot of small messages stops clients for longer than README.md's half second.** With
   8 million messages of 100 bytes, or about 1 GB of memory, a publisher waited 2.1 seconds. The
   machine was busy with another test.
5. **A token with a space in it is accepted at the start, but can never sign in.** Its `AUTH` gets
   `BYE bad_request`.

### Tried, and found right
- Failed writes and syncs, injected with strace (`EIO`, `ENOSPC`, `EDQUOT`, `EROFS` and slow syncs),
  while three publishers and a subscriber ran through 27 kills. Nothing confirmed or delivered was
  lost, nothing refused came back, and no `SEND` was repeated. I didn't try power failures either.
- 160 flipped bits in the data. All were refused with exit code 4, except in the last record after a
  kill, where that confirmed message was dropped, as in item 6 of the first review.
- Data from three older builds, including the first, after a stop and after a kill. Each of them
  refused data with a removed topic, and left it usable.
- Subscribers that only read and acknowledge, under floods: 1 to 100 of them, with messages of 1 to
  65,000 bytes. None was cut loose.
- Six slow subscribers for 20 minutes, down to one `ACK` in 58 seconds, with messages of 100 bytes
  to 64 KB. All stayed attached.
- An `ACK` followed at once by a close, running out of open files during snapshots, new topics with
  memory nearly full, `CAP` and `DROP` in turn on a topic with 8,192 subscribers, and bad values of
  `OPERATORS`.
