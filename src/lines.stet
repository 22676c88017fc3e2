// Splits a connection's input into lines, however it was cut up on the way.

pub type Lines {
  max_size: Size,
  buffer: List<u8> = [],
  start: Size = 0,  // where the next line begins
  end: Size = 0,    // where its LF is, or the buffer's size if that hasn't arrived
} where start <= end <= buffer.size
  claim not @buffer[@start..@end].has('\n')

pub fn Lines.new(max_size: Size) -> Lines { Lines { max_size } }

pub fn Lines.add(edit self, bytes: [u8]) {
  @buffer.extend(bytes)
  @find_end()
}

// Whether the next line has all arrived, or is already too long.
pub fn Lines.is_ready(self) -> Bool { @end < @buffer.size or @is_too_long() }

// Returns the next line without its LF or CR LF, or none if it's too long.
pub fn Lines.peek(self) -> [u8]? {
  require @is_ready()

  // A message with an LF in it could forge a line for its subscribers.
  claim if result is some(found) { not found.has('\n') }

  if @is_too_long() { return none }
  line = @buffer[@start..@end]
  line.strip_suffix("\r") else line
}

// Drops the line that `peek` returned.
pub fn Lines.advance(edit self) {
  @end += 1
  @start = @end
  if @start > @buffer.size / 2 {
    self = Lines { max_size: @max_size, buffer: copy @buffer[@start..] }
  }

  @find_end()
}

fn Lines.is_too_long(self) -> Bool { @end - @start > @max_size }

fn Lines.find_end(edit self) { @end += @buffer[@end..].find_or_end('\n') }
