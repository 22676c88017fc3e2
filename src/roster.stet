// The publishers that have names, and the last serial that was published for each.
import bytes { Bytes }
import ./name { Name }
import ./refusal { Refusal }

const max_publishers = 10_000

// A publisher numbers its messages 1, 2, 3 and so on, across all topics. 0 is before the first.
pub type Serial = Int where it >= 0

// The right to send as a publisher. Each connection that takes a name gets a new one, which ends
// the one before. Each message is logged with this, since a long name would slow a stream by half.
pub type Permit = Int where it >= 0

pub data Publisher { name: Name, last: Serial }

pub Publisher is Bytes

pub type Roster {
  pub readonly issued: Permit = 0,  // the latest permit
  pub readonly permits: Map<Name, Permit> = Map(),
  pub readonly holders: Map<Permit, Publisher> = Map(),
}
  // Each name has just one permit, and each permit has just one name.
  claim every publisher, permit in @permits {
    @holders.get(permit) is some(holder) and holder.name == publisher
  }

  claim every permit, holder in @holders {
    permit <= @issued and @permits.get(holder.name) == permit
  }

pub spec fn serial_of(roster: Roster, publisher: Name) -> Serial? {
  roster.holders.get(try roster.permits.get(publisher))?.last
}

// A permit that has ended is never good again.
pub spec fn revives_no_permit(before: Roster, after: Roster) -> Bool {
  after.issued >= before.issued
    and every permit, _ in after.holders { before.holders.has(permit) or permit > before.issued }
}

pub fn Roster.new(issued: Permit = 0) -> Roster { Roster { issued } }

// Returns the name's new permit and its last serial.
pub fn Roster.register(edit self, publisher: Name, has_room_if_new: Bool) -> (Permit, Serial)
    fails Refusal {
  var last: Serial = 0
  if @permits.get(publisher) is some(ended) {
    last = @holders[ended].last
    @holders.swap_remove(ended)
  } else {
    if not has_room_if_new { fail Refusal.full }
    if @permits.size >= max_publishers { fail Refusal.too_many_publishers }
  }

  @issued += 1
  @permits[publisher] = @issued
  @holders[@issued] = Publisher { name: publisher, last }
  (@issued, last)
}

pub fn Roster.check_next(self, permit: Permit, serial: Serial) fails Refusal {
  holder = @holders.get(permit) else fail Refusal.unknown_publisher
  if serial <= holder.last { fail Refusal.duplicate }
  if serial - holder.last > 1 { fail Refusal.out_of_order }
}

pub fn Roster.count_message(edit self, permit: Permit) { @holders[permit].last += 1 }

// If the name is used again, that's a new publisher.
pub fn Roster.forget(edit self, publisher: Name) fails Refusal {
  permit = @permits.get(publisher) else fail Refusal.unknown_publisher
  @holders.swap_remove(permit)
  @permits.swap_remove(publisher)
}

pub fn Roster.restore(edit self, permit: Permit, holder: Publisher) {
  require permit <= @issued and not @holders.has(permit) and not @permits.has(holder.name)

  @permits[holder.name] = permit
  @holders[permit] = holder
}
