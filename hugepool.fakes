// A host whose pages are numbered from 1. It hands out the page that was released last before any
// new one, as a real host may, and panics if it's given a page that the pool doesn't have.
pub shared type FakeHost {
  capacity: Size,
  pub readonly lent: Set<Page> = Set(),
  returned: List<Page> = [],
}

pub fn FakeHost.new(capacity: Size) -> FakeHost { FakeHost { capacity } }

pub FakeHost is Host {
  pub fn allocate(edit self) -> Page? {
    if @lent.size == @capacity { return none }
    page = @returned.pop() else Page(@lent.size + 1)
    @lent.add(page)
    page
  }

  pub fn release(edit self, take deed: Deed) {
    page = deed.page
    if not @lent.swap_remove(page) { panic("page {page} was released, but wasn't the pool's") }
    @returned.push(page)
  }
}
