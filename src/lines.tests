test "the lines are the same wherever the input is cut" {
  input = "one\r\n\ntwo words\nunfinished"
  first_cut = each(0..=input.size)
  second_cut = each(first_cut..=input.size)
  var lines = Lines(10), found = List<Text>()
  for part in [input[..first_cut], input[first_cut..second_cut], input[second_cut..]] {
    lines.add(part)
    while lines.is_ready() {
      found.push((lines.peek() else panic("no line is too long")).utf8_lossy())
      lines.advance()
    }
  }

  expect found == ["one", "", "two words"]
}

test "a long line is refused, whether or not it has ended" {
  var lines = Lines(3)
  lines.add(each("abcd", "abcd\n"))
  expect lines.is_ready() and lines.peek() is none
}
