// A topic's kept messages, oldest first.
//
// The memory that they take depends only on which they are, and not on how they came and went. So
// what fitted before a restart fits after it. They're kept in pages, since one long list would
// double in a single step, and hold both blocks while it did.
import ./topic { Message, Number }

// The pages are cut at multiples of this in the topic's numbers.
const page_size = 1_024

type Offset = Int where 0 <= it < page_size

pub type Backlog {
  pages: Deque<Deque<Message>> = Deque(),
  start: Offset,  // how many of the first page's messages are gone
  pub readonly size: Size = 0,
}
  claim @pages.size == if @size == 0 { 0 } else { (@start + @size - 1) / page_size + 1 }
  claim every index in 0..@pages.size {
    @pages[index].size
      == min(@start + @size, (index + 1) * page_size) - max(@start, index * page_size)
  }

pub spec fn Backlog.items(self) -> [Message] {
  opaque

  claim result.size == @size

  range_list(0, @size).map(index => @at(index))
}

spec fn Backlog.at(self, index: Int) -> Message {
  page = (@start + index) / page_size
  @pages.get(page)?.get(if page == 0 { index } else { (@start + index) % page_size }) else []
}

// Its first message will be the one after `removed`.
pub fn Backlog.new(removed: Number) -> Backlog {
  claim result.size == 0

  Backlog { start: removed % page_size }
}

pub fn Backlog.is_empty(self) -> Bool { @size == 0 }

pub fn Backlog.get(self, index: Int) -> read Message? {
  claim result == @items().get(index)

  if index < 0 or index >= @size { return none }
  page = (@start + index) / page_size
  @pages[page][if page == 0 { index } else { (@start + index) % page_size }]
}

pub fn Backlog.each(self, visit: fn(Message)) {
  for page in @pages {
    for message in page { visit(message) }
  }
}

pub fn Backlog.push(edit self, take message: Message) {
  claim @size == old @size + 1 and @items() == (old self).items() + [old message]

  if @size == 0 or (@start + @size) % page_size == 0 {
    @pages.push_back(Deque.of([message]))
    fit(edit @pages)
  } else {
    edit page = @pages[@pages.size - 1]
    page.push_back(message)
    fit(edit page)
  }

  @size += 1
}

pub fn Backlog.remove_oldest(edit self) {
  require @size > 0
  claim @size == old @size - 1 and @items() == (old self).items()[1..]

  @size -= 1
  if @start == page_size - 1 or @size == 0 {
    @start = (@start + 1) % page_size
    @pages.pop_front()
    fit(edit @pages)
    prove every index in 0..@pages.size { @pages[index].size == (old @pages)[index + 1].size }
  } else {
    @start += 1
    @pages[0].pop_front()
    fit(edit @pages[0])
  }

  prove every index in 0..@size { @at(index) == (old self).at(index + 1) }
}

// A Deque doubles as it fills, and keeps its room as it empties. Called after each change, this
// keeps the room at the size, rounded up to a power of two. The smallest sizes are fitted exactly,
// since those grow by more than double.
fn fit<T>(edit items: Deque<T>) {
  claim items.size == old items.size and identical(items.items(), (old items).items())

  if items.size < 4 or u64(items.size).count_ones() <= 1 { items.shrink_to_fit() }
}
