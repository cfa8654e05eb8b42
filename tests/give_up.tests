// Giving up on handlers that keep failing.
import hugepool {
  Closed, Counts, Failed, FakeHost, GivenUp, HandlerError, Host, Lease, Page, Pool, Release, Resize,
}
import runs

with Host = FakeHost.new(8)

// Handlers tell this that they've run.
port Witness {
  ran(name: Text, page: Page)
}

// The name and the page of each run so far.
fn runs_so_far() -> List<(Text, Page)> {
  Witness.ran.calls.map(call => (call.args.name, call.args.page))
}

const down = HandlerError { reason: "the balancer has been shut down" }

fn fails_early(edit release: Release) {
  Witness.ran("early", release.page)
  fail down
}

fn fails_late(edit release: Release) {
  Witness.ran("late", release.page)
  release.commit()
  fail down
}

fn succeeds_at_once(edit release: Release) {
  Witness.ran("success", release.page)
  release.commit()
}

// Runs `check` on a pool whose pages are all busy, gives it their leases, and closes the pool.
fn with_full_pool(size: Size, check: scope fn(edit Pool, [Lease])) -> Closed {
  runs.keeping(() => {
    var pool = Pool.new()
    _ = pool.set_target(size, fails_early)
    guests = List.filled_by(size, _ => pool.acquire() else panic("the host is too small"))
    check(edit pool, guests)
    pool.close()
  })
}

fn marked(pool: Pool, guests: [Lease]) -> List<Lease> {
  guests.filter(lease => pool.surplus_pages().has(lease.page))
}

test "giving up on a handler that failed late lets its release stand" {
  closed = with_full_pool(3, (edit pool, guests) => {
    _ = pool.set_target(2, fails_late)
    x = marked(pool, guests)[0]
    expect pool.free(x) is :failed(_)

    expect pool.give_up([x.page]) == GivenUp { dropped: 1 }
    expect pool.counts() == Counts { size: 2, busy: 2 } and pool.target() == 2
    expect pool.retries_due() == 0 and pool.retry().is_empty()
    expect runs_so_far() == [("late", x.page)]
    expect Host.release.calls.size == 1 and not Host.lent.has(x.page)
  })

  expect closed.unfinished.is_empty()
}

// Has the only page's handler fail late. The host then lends that page again, and its new guest's
// lease is returned.
fn fail_late_and_lend_again(edit pool: Pool, guest: Lease) -> Lease {
  _ = pool.set_target(0, fails_late)
  expect pool.free(guest) is :failed(_)
  expect pool.set_target(1, fails_late) == Resize { allocated: 1 }
  next_guest = pool.acquire() else panic("a page is free")
  expect next_guest.page == guest.page
  next_guest
}

test "giving up on a page leaves its new guest, and a mark whose handler hasn't run" {
  _ = with_full_pool(1, (edit pool, guests) => {
    x = fail_late_and_lend_again(edit pool, guests[0])
    _ = pool.set_target(0, fails_early)

    expect pool.give_up([x.page]) == GivenUp { dropped: 1 }
    expect pool.surplus_pages() == [x.page] and pool.target() == 0
    expect pool.free(x) is :failed(_) and pool.retry().size == 1
    expect runs_so_far() == [("late", x.page), ("early", x.page), ("early", x.page)]
  })
}

test "giving up drops each late handler of a page, and no other page's" {
  closed = with_full_pool(3, (edit pool, guests) => {
    _ = pool.set_target(0, fails_late)
    for lease in guests { expect pool.free(lease) is :failed(_) }
    _ = pool.set_target(1, fails_late)
    x = fail_late_and_lend_again(edit pool, pool.acquire() else panic("a page is free"))

    expect x.page == Page(1) and pool.retries_due() == 4
    expect pool.give_up([x.page]) == GivenUp { dropped: 2 }
  })

  expect closed.unfinished == [Page(3), Page(2)]
}

test "giving up on a handler that failed early withdraws its mark" {
  _ = with_full_pool(3, (edit pool, guests) => {
    _ = pool.set_target(2, fails_early)
    x = marked(pool, guests)[0]
    expect pool.free(x) is :failed(_)

    expect pool.give_up([x.page]) == GivenUp { dropped: 1, withdrawn: 1 }
    expect pool.target() == 3 and pool.counts() == Counts { size: 3, free: 1, busy: 2 }
    expect pool.retries_due() == 0 and pool.total_reduction == 1 and pool.total_released == 0
    expect pool.retry().is_empty() and runs_so_far() == [("early", x.page)]
    expect pool.acquire()?.page == x.page and Host.release never called
  })
}

test "giving up ignores a page with no retry due, and one that's named again" {
  _ = with_full_pool(4, (edit pool, guests) => {
    _ = pool.set_target(1, fails_early)
    [x, y, z] = marked(pool, guests) else panic("three pages are marked")
    expect pool.free(x) is :failed(_) and pool.free(y) is :failed(_)

    expect pool.give_up([x.page, z.page, x.page, Page(99)]) == GivenUp { dropped: 1, withdrawn: 1 }
    expect pool.target() == 2 and pool.counts() == Counts { size: 4, free: 1, busy: 1, surplus: 2 }
    expect Set.of(pool.surplus_pages()) == Set.of([y.page, z.page])
    expect pool.retry().size == 1
    expect runs_so_far() == [("early", x.page), ("early", y.page), ("early", y.page)]
    expect pool.give_up([x.page]) == GivenUp {} and pool.give_up([]) == GivenUp {}
  })
}

test "giving up drops the handlers from each time that the host lent a page" {
  _ = with_full_pool(1, (edit pool, guests) => {
    x = fail_late_and_lend_again(edit pool, guests[0])
    _ = pool.set_target(0, fails_early)
    expect pool.free(x) is :failed(_) and pool.retries_due() == 2

    expect pool.give_up([x.page]) == GivenUp { dropped: 2, withdrawn: 1 }
    expect pool.set_target(0, fails_early) == Resize { released: 1 }
    expect runs_so_far() == [("late", x.page), ("early", x.page)]
    expect pool.total_reduction == 3 and pool.total_released == 2
  })
}

// Lowers the target by `count`, and frees the pages that this marks. Their handlers fail early.
fn stall(edit pool: Pool, guests: [Lease], count: Size) -> List<Page> {
  _ = pool.set_target(pool.target() - count, fails_early)
  leases = marked(pool, guests)
  for lease in leases { expect pool.free(lease) is :failed(_) }
  leases.map(lease => lease.page)
}

test "urgent marks take the first pages that are given up, in order, and the rest become free" {
  _ = with_full_pool(6, (edit pool, guests) => {
    [x, y, z] = stall(edit pool, guests, 3) else panic("three pages are stalled")
    _ = pool.set_target(2, fails_early)
    _ = pool.set_target(1, succeeds_at_once, :urgent)
    _ = pool.set_target(0, fails_late, :urgent)

    failures = [Failed { page: x, is_released: true, error: down }]
    expect pool.give_up([y, x, z]) == GivenUp { dropped: 3, withdrawn: 3, released: 2, failures }
    expect runs_so_far()[3..] == [("success", y), ("late", x)]
    expect pool.target() == 3 and pool.counts() == Counts { size: 4, free: 1, busy: 2, surplus: 1 }
    expect pool.urgent_waiting() == 0 and pool.retry() == failures
    expect pool.total_reduction == 6 and pool.total_released == 2
    expect pool.acquire()?.page == z
  })
}

test "a page that's named twice takes one urgent mark, whose handler stays due if it fails" {
  is_released = each(false, true)
  _ = with_full_pool(3, (edit pool, guests) => {
    x = stall(edit pool, guests, 1)[0]
    _ = pool.set_target(0, (edit release) => {
      if is_released { fails_late(edit release) } else { fails_early(edit release) }
    }, :urgent)

    failures = [Failed { page: x, is_released, error: down }]
    expect pool.give_up([x, x])
      == GivenUp { dropped: 1, withdrawn: 1, released: Int(is_released), failures }
    expect pool.target() == 1 and pool.counts().free == 0 and pool.urgent_waiting() == 1
    expect Witness.ran.calls.size == 2 and pool.retry() == failures
  })
}

test "giving up on a handler that failed late moves no urgent mark" {
  _ = with_full_pool(2, (edit pool, guests) => {
    _ = pool.set_target(0, fails_late, :urgent)
    expect pool.free(guests[0]) is :failed(_)

    expect pool.give_up(guests.map(lease => lease.page)) == GivenUp { dropped: 1 }
    expect pool.urgent_waiting() == 1 and Witness.ran.calls.size == 1
  })
}

test "giving up again and again on a broken handler undoes the whole of its urgent shrink" {
  _ = with_full_pool(3, (edit pool, guests) => {
    _ = pool.set_target(0, fails_early, :urgent)
    expect pool.free(guests[0]) is :failed(_)
    for _ in 0..3 { expect pool.give_up([guests[0].page]).withdrawn == 1 }
    expect pool.counts() == Counts { size: 3, free: 1, busy: 2 } and pool.retries_due() == 0
    expect Host.release never called
  })
}
