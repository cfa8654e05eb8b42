import sim
import tasks

with Host = FakeHost.new(8)

// Returns a pool with that many free and busy pages, and the busy ones.
fn pool_with(free: Size, busy: Size) -> (Pool, List<Page>) {
  var pool = Pool.new()
  _ = pool.set_target(free + busy)
  pages = List.filled_by(busy, _ => pool.acquire() else panic("the host is too small"))
  (pool, pages)
}

test "raising the target allocates pages" {
  var pool = Pool.new()
  expect pool.set_target(3) == Resize { allocated: 3 }
  expect pool.set_target(3) == Resize {}
  expect pool.counts() == Counts { size: 3, free: 3 } and Host.lent.size == 3
}

test "the target stops at what the host could give" {
  var pool = Pool.new()
  expect pool.set_target(1 << 56) == Resize { allocated: 8, missing: (1 << 56) - 8 }
  expect pool.target() == 8
}

test "free pages go back at once" {
  var (pool, pages) = pool_with(free: 3, busy: 1)
  expect pool.set_target(1) == Resize { released: 3 }
  expect Host.lent.keys() == pages
}

test "a page goes to one guest at a time" {
  var (pool, pages) = pool_with(free: 0, busy: 2)
  expect pages[0] != pages[1] and pool.acquire() is none
  pool.free(pages[0])
  expect pool.acquire() == pages[0]
}

test "a page that no guest has can't be freed" {
  var (pool, pages) = pool_with(free: 0, busy: 1)
  pool.free(pages[0])
  page = each(pages[0], Page(99))
  expect pool.free(page) fails NotInUse { page }
  expect pool.counts() == Counts { size: 1, free: 1 }
}

test "a host that allocates a page twice causes a panic" {
  sim.allow_panics(1)
  Host.allocate.answer_next(Page(1))
  Host.allocate.answer_next(Page(1))
  expect tasks.isolated(() => pool_with(free: 2, busy: 0).1) fails tasks.StopReport {
    reason: :panic,
    ..,
  }
}
