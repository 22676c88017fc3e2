// These tests run the real main with publishers that have names.
import tasks
import server/scenarios { set_disk_fault, wait, write_bytes }
import ./scenes { receive, send, with_broker }

with scenarios

// ## Names

test "a connection has one publisher's name, which is apart from subscribers' names" {
  with_broker(() => {
    expect send("a", "SUB t shop\n") == "OK 0\n"
    expect send("b", "AS shop\nAS till\nAS shop\nSUB t till\n")
      == "OK 0\nERR named\nERR named\nOK 0\n"
    expect send("a", "AS till\nPUB t x\n") == "OK 0\nOK 1\nMSG 1 x\n"
    expect receive("b") == "MSG 1 x\n"
  })
}

test "of connections that take one name at once, only one stays" {
  with_broker(() => {
    replies = simulate(only: [], () => tasks.map_index(3, i => send("shop-{i}", "AS shop\n")))
    expect List.filled_by(3, i => replies[i] + receive("shop-{i}")).sorted()
      == ["OK 0\n", "OK 0\nBYE replaced\n", "OK 0\nBYE replaced\n"]
  })
}

test "a connection that's refused a name replaces nobody, and may ask again" {
  with_broker(() => {
    expect send("old", "AS shop\n") == "OK 0\n"
    set_disk_fault(:full)
    expect write_bytes("new", "AS shop\n", 1m).bytes() == "ERR full\n"
    set_disk_fault(:ok)
    wait(10s)
    expect send("old", "PUB t x\n") == "OK 1\n"
    expect send("new", "AS shop\n") == "OK 0\n"
    expect receive("old") == "BYE replaced\n"
  })
}
