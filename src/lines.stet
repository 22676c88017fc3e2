// Splits a connection's input into lines, however it was cut up on the way.

pub type Lines {
  max_size: Size,
  buffer: List<u8> = [],
  start: Size = 0,  // where the next line begins
  end: Size = 0,    // where its LF is, or the buffer's size if that hasn't arrived
} where start <= end <= buffer.size
  claim not @buffer[@start..@end].has('\n')
  claim @end == @buffer.size or @buffer[@end] == '\n'

// The input that has arrived and hasn't been dropped.
spec fn unread(lines: Lines) -> [u8] { lines.buffer[lines.start..] }

pub fn Lines.new(max_size: Size) -> Lines { Lines { max_size } }

pub fn Lines.add(edit self, bytes: [u8]) {
  claim unread(self) == unread(old self) + bytes

  @buffer.extend(bytes)
  @end = find_end(@buffer, @end)
}

// Whether the next line has all arrived, or is already too long.
pub fn Lines.is_ready(self) -> Bool { @end < @buffer.size or @is_too_long() }

// Whether the next line has all arrived, with nothing after it.
pub fn Lines.has_just_one(self) -> Bool { @end + 1 == @buffer.size }

// Returns the next line without its LF or CR LF, or none if it's too long.
pub fn Lines.peek(self) -> [u8]? {
  require @is_ready()

  // A message with an LF in it could forge a line for its subscribers.
  claim if result is some(found) { not found.has('\n') }
  claim if result is some(found) {
    (found + ['\n']).is_prefix_of(unread(self)) or (found + ['\r', '\n']).is_prefix_of(unread(self))
  }

  if @is_too_long() { return none }
  line = @buffer[@start..@end]
  line.strip_suffix("\r") else line
}

// Drops the line that `peek` returned.
pub fn Lines.advance(edit self) {
  claim unread(old self) == old @buffer[@start..@end] + ['\n'] + unread(self)

  start = @end + 1
  if start > @buffer.size / 2 {
    buffer = copy @buffer[start..]
    self = Lines { max_size: @max_size, end: find_end(buffer, 0), buffer }
  } else {
    @end = find_end(@buffer, start)
    @start = start
  }
}

fn Lines.is_too_long(self) -> Bool { @end - @start > @max_size }

fn find_end(buffer: [u8], from: Size) -> Size { from + buffer[from..].find_or_end('\n') }
