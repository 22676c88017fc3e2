type Count = Int where 0 <= it <= 2_500
type Step = push(Count) | remove(Count)

test "a backlog has the messages that were pushed and not removed, in order" (
  removed: Count,
  steps: List<Step>,
) {
  var backlog = Backlog(removed), first: Int = removed, next: Int = removed
  for step in steps {
    match step {
      :push(count) => for _ in 0..count {
        backlog.push("{next}".bytes)
        next += 1
      }
      :remove(count) => for _ in 0..min(count, next - first) {
        backlog.remove_oldest()
        first += 1
      }
    }
  }

  var number = first
  backlog.each(message => {
    expect message == "{number}".bytes and backlog.get(number - first) == message
    number += 1
  })

  expect number == next and backlog.size == next - first and backlog.get(backlog.size) is none
}
