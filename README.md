# Durable subscriber cursors
This is a message broker for services that stream events to each other over TCP. It lets a
subscriber go offline and pick up where it left off, without the broker keeping everything forever.

Publishers send messages to *topics*, and each topic numbers its messages. Each subscriber has a
name and a *cursor*, which is the number of the last message that it has acknowledged. Its *lag* is
how many messages come after that, whether or not it has been sent them. While its lag is within its
*cap*, the subscriber *holds* those messages, which means that the broker keeps them. A message that
nobody holds is removed.

A subscriber that goes over its cap is *cut loose*, and no longer holds anything. When it comes
back, it's told what it missed and gets all that's still kept, and the missed messages no longer
count toward its lag. Every change is on disk before anyone hears of it.

## Trying it
Run this in bash, from the project's folder.

    stet build
    tmp/main --listen 127.0.0.1:7000 --data "$(mktemp -d)" --default-cap 100000 &
    sleep 1

    # The subscriber "billing" attaches to the topic "orders", and leaves.
    exec 3<>/dev/tcp/127.0.0.1/7000
    printf 'SUB orders billing\n' >&3; head -n 1 <&3
    exec 3>&-

    # Two messages are published while it's away.
    exec 3<>/dev/tcp/127.0.0.1/7000
    printf 'PUB orders two teas\nPUB orders one bun\n' >&3; head -n 2 <&3
    exec 3>&-

    # It comes back, gets both, and acknowledges them.
    exec 3<>/dev/tcp/127.0.0.1/7000
    printf 'SUB orders billing\n' >&3; head -n 3 <&3
    printf 'ACK 2\n' >&3; head -n 1 <&3
    exec 3>&-

    kill $!

After the broker has said that it's listening, that prints these lines.

    OK 0
    OK 1
    OK 2
    OK 0
    MSG 1 two teas
    MSG 2 one bun
    OK 2

## Limits that can lose messages
- **A client that writes and closes without reading its replies can lose most of its requests.** Of
  100,000 `PUB`s that were sent that way, 10,664 were published. Read every reply before you close.
- **Publishers don't wait for a subscriber that's simply slower than they are,** even if it
  acknowledges each message. It's cut loose once it's over its cap.
- **A burst that's larger than a subscriber's cap can cut it loose, even while it's attached.** A
  flood can fill a cap of under about 2,000 before the first `ACK` can arrive. A subscriber's own
  publishes to its topic can also take it over its cap before its `ACK`s are reached.
- **A subscriber that floods the broker with other requests can be cut loose,** since publishers
  wait for it only so long. [Rounds, turns and brakes](#rounds-turns-and-brakes) gives the limit.
- **A topic with no subscribers keeps nothing,** and a new subscriber starts at the topic's end. An
  operator can add a subscriber with `CAP` before it first attaches.
- **Data that's cut short after a kill can open without its confirmed messages.** Their numbers are
  then used again.
- **Any client can attach by any name, and acknowledge that subscriber's messages.** Any client can
  publish too, and there's no TLS, so run the broker only on a network that you trust.

[Other limits](#other-limits) has the rest.

## Running it
    OPERATORS=olga:change-this-token tmp/main --listen 127.0.0.1:7000 --data data --default-cap 100000

| Option | If it's left out | Meaning |
|-|-|-|
| `--listen` | It's required | The host and port to which clients connect |
| `--data` | It's required | The folder in which everything is saved |
| `--default-cap` | It's required | The lag cap, in messages, that a new subscriber has until an operator changes it |
| `--max-topics` | 100,000 | While there are this many topics or more, only an operator's `CAP` can begin another. It may be 0 |
| `--max-removed` | 100,000 | While there are this many removed topics' names or more, `REMOVE` is refused. A name stops counting once it's used again. It may be 0 |
| `--max-connections` | 1,000 | How many connections are served at once, from 1 to 1,000 |

Operators are the clients that may set caps, see statuses, and clear away subscribers, publishers
and topics. `OPERATORS` is optional, and has `name:token` pairs with commas between them. A token
with a space in it is accepted at the start, but can never sign in.

SIGTERM stops the broker cleanly. Stop it that way before you run another build on the same data.
Once an `AS` has succeeded, a build from before there were publishers' names can't open that data.
Nor can one from before there was `REMOVE`, while any topic is removed.

| Exit code | Meaning |
|-|-|
| 0 | The broker stopped cleanly. |
| 1 | It failed for a reason that isn't listed here. |
| 2 | An option or a setting is bad, or another build wrote the data and wasn't stopped cleanly. |
| 3 | Another broker is using the data. |
| 4 | The data is damaged. |

## The protocol
A request is one line, ending in LF or CR LF. You may send many without waiting, and the replies
come in order. A name is 1 to 128 letters, digits, `.`, `_` or `-`. A message is the rest of its
line: up to 65,536 bytes, with no CR or LF. A topic begins when it's first used.

| Request | Reply | What it does |
|-|-|-|
| `PUB topic message` | `OK number` | Publishes a message |
| `AS name` | `OK serial` | Makes this connection that publisher, and gives the last serial that was published for it, or 0. Publishers' names are apart from subscribers' |
| `SEND serial topic message` | `OK number` | Publishes as `PUB` does, if the serial is one past the last. `PUB` moves no serial |
| `SUB topic name` | `OK cursor` | Attaches this connection as a subscriber. A new one starts at the topic's end |
| `ACK number` | `OK cursor` | Acknowledges every message up to that one. An earlier number changes nothing |
| `AUTH token` | `OK` | Signs in as an operator, which the next six need |
| `CAP topic name count` | `OK cursor` | Sets a subscriber's lag cap, and adds the subscriber if it's new |
| `DROP topic name` | `OK` | Forgets a subscriber |
| `REMOVE topic` | `OK` | Removes a topic that has no subscribers, and frees its place under `--max-topics` |
| `STATUS topic` | `OK last kept n` | Is followed by n lines of `SUBSCRIBER name cursor cap state`. The state is `holding` or `loose` |
| `PUBLISHERS` | `OK n` | Is followed by n lines of `PUBLISHER name serial`, sorted by name |
| `FORGET name` | `OK` | Forgets a publisher and ends its connection. Its messages stay |

A removed topic's name can be used again, and then takes a place as a new one does. Its numbers go
on from its last, so that none stands for two messages: after `OK 7` and a `REMOVE`, the next `PUB`
gets `OK 8`.

Between replies, an attached subscriber also gets:

| Line | Meaning |
|-|-|
| `MSG number message` | The next message. Each connection gets it once, and it's sent again on the next if it wasn't acknowledged |
| `SKIP first last` | Those messages were removed while you were over your cap |
| `PING` | A heartbeat, once a minute. It needs no answer |

`ERR reason` means that the request changed nothing, though later ones are still run. The reasons
are `past_the_end`, `not_attached`, `attached` (a connection can be only one subscriber),
`not_named`, `named` (it can be only one publisher), `duplicate` (the serial is the last or lower),
`out_of_order` (it's more than one past the last), `not_operator`, `unknown_subscriber`,
`unknown_publisher`, `unknown_topic` (it was never begun, or is removed), `in_use` (the topic has a
subscriber, even one that's away or loose, so `DROP` those first), `too_many_subscribers`,
`too_many_removed`, `too_many_publishers`, `too_many_topics`, and `full` (of memory or disk).
`attached` and `full` come before `too_many_topics`, and `named` and `full` before
`too_many_publishers`. A `SEND` gets the first that applies of `not_named`, `full`, `duplicate`,
`out_of_order` and `too_many_topics`. A `REMOVE` gets `too_many_removed` only if it would otherwise
have got `OK`.

`BYE reason` comes just before the broker closes the connection. The reasons are `bad_request`,
`too_long`, `bad_token`, `replaced` (another connection took your name by `SUB` or `AS`),
`cut_loose` (it follows a `SKIP`, and you can attach again), `dropped` (by `DROP` or `FORGET`),
`unavailable` and `stopping`. A request that got no reply may or may not have taken effect, so
repeating a `PUB` may make a duplicate. A subscriber's or a named publisher's connection stays open
until it has read that far and closes it, within the limits below. What it sends after the `BYE` was
written is ignored.

## Resuming a publisher
Give the publisher a name, and number its messages with a *serial*: 1, 2, 3 and so on, in one
sequence across all topics. Each time that you connect, send `AS`, and go on from the serial after
the one that you're told. Then each message is published exactly once, and in your order.

    exec 3<>/dev/tcp/127.0.0.1/7000
    orders=(tea milk jam)
    printf 'AS shop\n' >&3; read -r reply last <&3
    [[ $reply == OK ]] && for ((serial = last + 1; serial <= ${#orders[@]}; serial++)); do
      printf 'SEND %d orders %s\n' "$serial" "${orders[serial - 1]}" >&3; head -n 1 <&3
    done

However often that's run, and wherever it's cut off, it publishes no order twice. You needn't wait
for each reply. If a `SEND` gets `ERR full` or `ERR too_many_topics`, none of those behind it is
published, so send again from that serial. After `FORGET`, the name begins at 0 again.

## Rounds, turns and brakes
The broker works in *rounds*. In each, it takes the requests that have arrived, saves them together,
answers them, and sends each subscriber its next batch of messages. A round takes at most about
32,000 requests. It has room for only 16 `STATUS`es and 4 `PUBLISHERS`, and for 512 messages or
about 64 KB on each topic. That keeps publishers to a pace at which a prompt subscriber can be
served and can acknowledge.

Every connection has a *turn* in each round, in which some of its requests are taken. That's up to
1,024 of them, or as few as 16 once the round is crowded. A turn ends early at a request for which
the round has no room, or after one such as `STATUS`. So a subscriber's `ACK`s can wait for many
rounds behind its other requests. To keep that from cutting it loose, publishers to its topic wait
in two ways.
- While a crowded round leaves a subscriber with requests waiting, its topic is *slowed* to 8
  messages in a round.
- While the broker is behind with a subscriber's requests, or with sending it messages, and it has
  used half of its cap, it *brakes* its topic to the pace of its `ACK`s. A publisher that sends one
  request at a time doesn't wait until three quarters of the cap are used.

A brake lasts for 2,048 of the subscriber's turns, which took about 2 seconds, and each message that
it acknowledges earns 4 of those back. Once they run out, it can be cut loose. A brake isn't a hold:
`holding` in a `STATUS` says only that messages are kept for the subscriber.

## Other limits
**Counts**
- A topic can have 10,000 subscribers.
- There can be 10,000 publishers' names. Any client can add one, and it stays until it's forgotten.
- A topic counts toward `--max-topics` until an operator removes it, even with nothing kept. If
  operators have taken the count past the limit, a removal only lowers it by one.
- A removed topic's name and last number stay for good, in memory and on disk. Once there are
  `--max-removed` of them, topics can't be removed, so don't make a topic for each job. `REMOVE`
  works while memory is full, but what it frees may not count as room until the next start.

**Connections and waiting**
- The broker has places for `--max-connections` connections, and further ones wait. While all the
  places are taken, it makes room by resetting the connection that has waited longest, and at least
  2 seconds, before its first request or after its `BYE`. Each round lets in everyone for whom
  there's a place. While 900 subscribers caught up with a backlog, a new client waited about half a
  second.
- A slow or broken client doesn't hold up the others, but that stops at what they all share. There's
  no quota for each client, so one that takes every place and makes a request on each shuts out new
  ones until it closes some or they time out. One that fills the broker's memory gets the others'
  publishes refused too.
- A round has to save all that it takes. So when 998 clients each sent the largest messages to a
  topic of their own, another client waited 0.7 seconds. While 900 subscribers each sent 1,000
  `ACK`s at once, it waited about 0.2 seconds.
- A request that lets a topic's oldest message go takes time for each of its subscribers, about
  20 microseconds for 10,000. So floods on dozens of such topics at once can still make
  a round long.
- A client's requests can run ahead of the replies that it has read by 256 KB of replies, besides
  what the system buffers. Further requests then wait until it reads on. Acknowledging each message
  never reaches that limit, since the replies to `ACK`s of one message after another take no room.
  Each message that's acknowledged meanwhile also adds 32 bytes to it, up to 8 MB, for a subscriber
  that makes other requests as it works through a backlog.
- The broker closes a connection that's silent both ways for 5 minutes, or that shows no progress
  for a minute while output is waiting. A client's system reports reading only in steps of 64 KB or
  more, so a subscriber's requests count as progress too. One that works slowly through a backlog
  should send an `ACK` at least once a minute, even if it repeats the last.
- A subscriber that has closed its sending side can't acknowledge to show progress. One that read
  2 KB a second was reset.
- A shutdown gives clients up to 4 seconds to read what they have been sent.

**Memory and disk**
- Kept messages are in memory as well as on disk. At 70% of the memory limit, publishes, new
  subscribers and new publishers are refused until subscribers catch up. Clients wait while a
  snapshot is made, which took half a second for a backlog of 1 GB, or 2 seconds on a busy machine
  when the messages were small.
- A small backlog that was interleaved with a drained one can keep memory in use until a restart.
  With 6 MB kept, there was room for 17 MB, and not 76.
- Many subscribers that come back at once can take a full broker past its memory limit. With a limit
  of 512 MB, 254 of them took it to about 540 MB.
- A new topic that doubles the table of names while memory is nearly full can lower that 70% until
  the next start, as the log says.
- While the disk is full, every request that changes anything is refused, even `SUB`, `ACK`, `AS`,
  `DROP` and `REMOVE`. So clients can't drain it, and someone has to free some room.

## Sizing it
The memory limit is set as in `STET_MEMORY=2G`, and is otherwise the machine's.

**Connections.** Set `--max-connections` to the smaller of these, if that's under 1,000:
- One for each 2 MB of the memory limit, so 256 for 512 MB. A subscriber that reads nothing took
  about 0.5 MB of buffers, and 1 MB if it kept sending too. Those count toward the 70% at which
  publishes are refused, but aren't stopped by it, so this leaves the messages over a quarter of
  that. Allow 16 MB for each subscriber that makes other requests as it works through a backlog of
  very short messages, since its replies wait behind those. One that was 100,000 ahead took 4 MB.
- The limit on open files, less 32, so 480 for `ulimit -n 512`. Each connection takes one, and the
  broker had 12 of its own. It raises its soft limit to the hard one (`ulimit -Hn`). If files run
  out before places do, new clients wait, and no room is made for them.

**Topics.** 100,000 empty ones took about 20 MB, or up to 45 MB with long names.

**Removed names.** 100,000 took about 8 MB, or 19 MB with long names, and nothing frees that. So set
`--max-removed` to at most 500 for each MB of the memory limit, or 1,000 if names are short. That
keeps them to about a tenth of it. Data with more names than the limit still opens, and keeps them.

**Disk.** Allow three times the memory limit. The data is two files, each with a snapshot and the
changes since. These are the most that they took, as the broker was filled with messages of 64 KB,
kept busy while nearly full, and killed and restarted. Smaller messages took less.

| Memory limit | Messages kept | Most disk used |
|-|-|-|
| 128 MB | 83 MB | 327 MB |
| 512 MB | 336 MB | 1,313 MB |
| 2,048 MB | 1,346 MB | 5,263 MB |

## What's proved
The proofs cover single steps, such as running one command or sending one batch of messages. They
don't rule out a panic, and for every rule below, these parts are only tested:
- That each request gets its turn, and is run once, as the matching command. An `ACK` counts only
  once it has been run.
- That the steps are taken in order, and that each answer reaches the client that asked.
- That a refused request is answered with its `ERR`, and what `STATUS` and `PUBLISHERS` print.
- Saving the state to disk, and loading it again.

**Topics and commands** (src/topic.stet, src/backlog.stet, src/catalog.stet, src/broker.stet):
- A cursor never moves back and never passes the last number. Acknowledging a later number moves it
  to just that number, and a request about one subscriber leaves the others' cursors and caps alone.
  A new subscriber starts at the end.
- A message is removed only if every subscriber has acknowledged it or is over its cap. Messages
  that were already gone when a subscriber last attached don't count toward its lag.
- Messages are kept only if a subscriber within its cap has yet to acknowledge the oldest of them.
- Each message gets the next number, and a kept message never changes. A topic's last number never
  goes back, even if it's removed and begun again.
- Only `REMOVE` removes a topic, and it succeeds just when the topic exists, has no subscribers, and
  there are fewer removed names than the limit. No command takes those past the limit. That it's the
  one from `--max-removed` is only tested. A removal frees exactly one place, and a topic takes
  exactly one whenever it begins.
- A command or a query reaches the topic that it names, and a command leaves all others alone.
- The rules refuse a command only for an unknown subscriber, publisher or topic, a topic in use, too
  many removed names, a number past the end, a serial that isn't the next, or a new subscriber,
  publisher or topic that there's no room for, and it then changes nothing.
- Only a `CAP` takes the number of topics past the limit, and the limit never stops a topic that
  exists. That the limit is the one from `--max-topics` is only tested.
- A `SUB` or `CAP` adds a topic or a subscriber only if there was memory to spare as the request was
  taken. Refusing publishes, removing topics while memory is full, and giving memory back, are only
  tested.

**Publishers** (src/roster.stet, src/broker.stet). The rules above cover `SEND` too.
- A `SEND` is published only if it has its name's next serial. The serial moves just when one of
  those is published, and then by one, so it counts the name's messages since it was new.
- An `AS` is answered with that serial, or 0 for a new name. Once another `AS` or a `FORGET` of the
  name has succeeded, no `SEND` from the connection that had it is ever published.
- Only an `AS` adds a name, and only while there are under 10,000 and there was memory to spare as
  the request was taken. Only a `FORGET` of it removes one.

**Delivery** (src/delivery.stet, src/session.stet, src/outbox.stet, src/event_loop.stet):
- A `SUB` is answered with the cursor, and a `SKIP` of just the messages after it that are gone.
- Each batch has the kept messages that come next after those that were sent, skipped or
  acknowledged, in order and under their own numbers, and at least one if there is one. If the next
  is gone, the subscriber gets the exact `SKIP` and `BYE cut_loose`.
- A publish wakes its topic's subscribers, and a batch leaves one awake until it has been sent
  everything. Each that's awake and has under 64 KiB of output waiting gets one batch in a round.
- A connection's outbox gives back just the bytes that were put in it, in order, and adding messages
  doesn't use up its room for replies. Passing those bytes to the socket is only tested.
- No two connections are attached as one subscriber. A connection acknowledges only as itself, and
  not after a `SUB` or `DROP` of its name in the same round.
- Input is split into lines without losing or changing a byte. A message is the rest of its `PUB`
  or `SEND` line, and has no CR or LF with which to forge another line.
- No two connections have one publisher's name, and a connection sends only as itself.

So a connection gets each message once and in order, as long as answering its own requests, such as
`ACK`s, doesn't disturb its delivery. That part is only tested. It's also only tested that a `DROP`
or a `FORGET` ends the name's connection, and that a connection acknowledges nothing once it has
lost its publisher's name.

**Rounds** (src/event_loop.stet, src/round.stet):
- A round runs at most 16,384 of its clients' commands and queries, and 16 more for each connection.
  How long those take is only tested.
- The room that a subscriber is found to have is just its cap less its lag. That its brake keeps its
  topic within that room is only tested.

**Operators** (src/session.stet):
- A connection can use `CAP`, `DROP`, `REMOVE`, `STATUS`, `PUBLISHERS` or `FORGET` only once its
  token has been accepted. The reply to `AUTH` is one of three fixed lines, so it can't show a
  token.

That the right tokens are accepted, and that none reaches the log or the disk, is only tested.

## What's only tested
Besides the parts named above:
- That what was confirmed or delivered outlasts crashes, power failures and a bad disk. That covers
  messages, cursors, caps, drops, freed places, removed topics' numbers, names, serials and what a
  skip excuses, and that a restart with another `--max-topics` or `--max-removed` brings in nothing
  that was refused (src/failures.tests, src/topic_limit.tests, src/removal.tests,
  src/publishers.tests).
- That a topic takes no more memory after a stop or a kill than before (src/broker.tests,
  test/memory.py).
- That a publisher that resumes has each message published once and in order, from end to end,
  through failures and rivals for its name (src/publishers.tests).
- That a stream of `SEND`s takes at most half as long again as the same `PUB`s (test/timing.py).
- That every line on every connection agrees with a plain model, over two topics, and restarts with
  other limits (src/event_loop.tests).
- That nothing is trimmed too soon while clients act at once and the broker fails. `always` checks
  the engine's state as it's seen between rounds (src/trimming.tests).
- That a slow, silent or broken client doesn't hold up the others, within the limits above, and
  nor does a flood of requests (test/timing.py).
- That publishers don't outrun subscribers that acknowledge promptly (src/floods.tests), whatever
  else those send, and that one that only floods is cut loose (src/relays.tests, slow/floods.py).
- That a new client gets in while others connect or catch up (src/slow_clients.tests,
  slow/floods.py).
- That a slow subscriber stays attached, and that it or a slow publisher gets to read its goodbye
  (src/slow_clients.tests).
- That acknowledgments take effect whatever the size of the messages or of a subscriber's reads
  (src/slow_clients.tests, test/subscribers.py), and the limit on waiting replies
  (src/outbox.tests).
- Parsing, apart from a message's bytes, and the sizes and limits above (src/protocol.tests, and
  the scripts in test/).

As a snapshot is loaded, its cursors and skips are checked against its messages at run time, and
its publishers against each other.

`stet prove --thorough` checks the proofs, and `stet test --thorough --scripts` runs the tests.
The scripts in slow/ take minutes or need the machine to themselves, so `stet test --scripts`
doesn't run them. After `stet build`, run each from an empty folder, with `PORT` set to a free port
and `PROGRAM` to the path of tmp/main.
