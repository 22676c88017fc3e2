// These tests run the real main at its limit on topics.
import tasks
import server/scenarios { kill, power_loss, set_disk_fault, start, write_bytes }
import ./faults { Fate }
import ./scenes { mend_disk, receive, send, send_as_operator, settings, sign_in, with_broker }

with scenarios

fn start_with_max_topics(count: Int) { start(settings(10, ["--max-topics", "{count}"])) }

test "only an operator begins a topic past the limit, which may change at a restart" {
  with_broker(default_cap: 10, options: ["--max-topics", "2"], () => {
    expect send("a", "SUB orders billing\n") == "OK 0\n"
    expect send("b", "PUB audit a\nPUB job-1 a\nSUB job-1 ann\nACK 0\nPUB orders tea\n")
      == "OK 1\nERR too_many_topics\nERR too_many_topics\nERR not_attached\nOK 1\n"
    expect receive("a") == "MSG 1 tea\n"
    expect send("a", "SUB job-1 ann\n") == "ERR attached\n"

    expect send_as_operator("olga", "STATUS job-1\nCAP job-1 ann 5\n") == "OK 0 0 0\nOK 0\n"
    expect send("b", "PUB job-1 b\nPUB job-2 a\n") == "OK 1\nERR too_many_topics\n"

    kill()
    start_with_max_topics(0)
    expect send("c", "PUB audit b\nPUB job-2 b\nSUB job-1 ann\n")
      == "OK 2\nERR too_many_topics\nOK 0\nMSG 1 b\n"
    expect send("d", "SUB audit cy\n") == "OK 2\n"

    kill()
    start_with_max_topics(4)
    expect send("e", "PUB job-2 c\nPUB job-3 a\nPUB job-2 d\n")
      == "OK 1\nERR too_many_topics\nOK 2\n"
  })
}

test "of clients that begin topics at once, only as many succeed as there's room for" {
  with_broker(options: ["--max-topics", "2"], () => {
    requests: List<Text> = ["PUB a x\n", "SUB b ann\n", "PUB c x\n", "SUB d ann\n"]
    replies = simulate(only: [], () => tasks.map_index(4, i => send("client-{i}", requests[i])))
    expect replies.count(reply => reply.starts_with("OK ")) == 2
    expect replies.count(reply => reply == "ERR too_many_topics\n") == 2
  })
}

test "a full disk is reported ahead of the limit, and a topic that it refuses doesn't count" {
  with_broker(options: ["--max-topics", "1"], () => {
    request = each("PUB new x\n", "SUB new ann\n")
    for reply_afterward in ["OK 1\n", "OK 2\n"] {
      set_disk_fault(:full)
      expect write_bytes("client", request, 1m).bytes() == "ERR full\n"
      mend_disk()
      expect send("client", "PUB t x\n") == reply_afterward
    }
  })
}

test "whatever fails, a restart with another limit keeps what was confirmed and nothing refused" {
  with_broker(options: ["--max-topics", "1"], () => {
    replies =
      simulate(() => send("client", "PUB first x\nPUB second x\n")).lines().map(line => copy line)
    power_loss()
    start_with_max_topics(each(0, 2))
    sign_in("auditor")
    var begun = 0
    for index, topic_name in ["first", "second"] {
      fate: Fate = match replies.get(index) else "" {
        "OK 1" => :saved
        "ERR too_many_topics" | "ERR full" => :refused
        else => :unknown
      }

      status = send("auditor", "STATUS {topic_name}\n")
      expect fate.allows(status, if_saved: "OK 1 0 0\n", if_lost: "OK 0 0 0\n")
      if status == "OK 1 0 0\n" { begun += 1 }
    }

    expect begun <= 1
  })
}
