// A subscriber's or a publisher's name belongs to one connection at most. This says when the reply
// to any client's command ends that connection.
import ./broker { Call, Reply, SubscriberId }
import ./name { Name }
import ./protocol { Farewell }

pub type Role = subscriber(SubscriberId) | publisher(Name)

// The connection that has this role is ended, if there is one.
pub data Dismissal {
  role: Role,
  reason: Farewell,
  follows_reply: Bool = false,  // If that's the connection that asked, it's answered first.
}

// The role whose connection has to end if nobody knows whether the call was saved. After a drop it
// mustn't carry on as a new subscriber, and a publisher can't if its permit may have ended.
pub fn role_at_risk(call: Call) -> Role? {
  match call {
    :execute(:drop(id)) => :subscriber(id)
    :execute(:register(publisher, _) | :forget(publisher)) => :publisher(publisher)
    else => none
  }
}

// A failure doesn't say what the call was, so `at_risk` is that call's `role_at_risk`.
pub fn caused_by(reply: Reply, at_risk: Role?) -> Dismissal? {
  match reply {
    // The newer connection wins, since a client often reconnects before its old one is seen to die.
    :answered(:attached(id, _, _)) => Dismissal { role: :subscriber(id), reason: :replaced }
    :answered(:registered(named, _, _)) => Dismissal { role: :publisher(named), reason: :replaced }
    :answered(:dropped(id)) => Dismissal { role: :subscriber(id), reason: :dropped }
    :answered(:forgotten(named)) => {
      Dismissal { role: :publisher(named), reason: :dropped, follows_reply: true }
    }
    :failed(failure) if not broker.is_out_of_room(failure) => {
      Dismissal { role: try at_risk, reason: :unavailable }
    }
    else => none
  }
}
