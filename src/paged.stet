// A list that grows a page at a time. Threads hand these to each other all the time, and each
// thread holds on to freed blocks of every size, so it saves megabytes to use only one size.

const page_size = 256

pub type Paged<T: Plain> { pages: List<Box<[T; page_size]>>, pub readonly size: u32 }

pub fn Paged.new<T: Plain>() -> Paged<T> { Paged { pages: [], size: 0 } }

pub inline fn Paged.push<T: Plain>(edit self, item: T) {
  if @size % page_size == 0 { @add_page(item) }
  @pages[@size / page_size].value[@size % page_size] = item
  @size += 1
}

fn Paged.add_page<T: Plain>(edit self, filling: T) { @pages.push(Box.of([filling; page_size])) }

pub inline fn Paged.at<T: Plain>(self, position: u32) -> T {
  require position < @size

  @pages[position / page_size].value[position % page_size]
}

// Calls `visit` with each page's items, in order.
pub inline fn Paged.each_page<T: Plain>(self, visit: fn([T])) {
  for number, page in @pages {
    visit(page.value[..min(@size - number * page_size, page_size)])
  }
}

test "it holds what a list would" (count: u16) {
  items = List.filled_by(count % 1000, i => 7 * i)
  var paged = Paged<Int>.new(), visited = List<Int>()
  for item in items { paged.push(item) }
  paged.each_page(page => visited.extend(page))
  expect visited == items and List.filled_by(paged.size, i => paged.at(u32(i))) == items
}
