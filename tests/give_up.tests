// Giving up on handlers that keep failing.
import hugepool {
  Closed, Counts, FakeHost, GivenUp, HandlerError, Host, Lease, Page, Pool, Release, Resize,
}
import runs

with Host = FakeHost.new(8)

// Handlers tell this that they've run.
port Witness {
  ran(name: Text, page: Page)
}

// The name and the page of each run so far.
fn runs_so_far() -> List<(Text, Page)> {
  Witness.ran.calls.map(call => (call.args.name, call.args.page))
}

const down = HandlerError { reason: "the balancer has been shut down" }

fn fails_early(edit release: Release) {
  Witness.ran("early", release.page)
  fail down
}

fn fails_late(edit release: Release) {
  Witness.ran("late", release.page)
  release.commit()
  fail down
}

// Runs `check` on a pool whose pages are all busy, gives it their leases, and closes the pool.
fn with_full_pool(size: Size, check: scope fn(edit Pool, [Lease])) -> Closed {
  runs.keeping(() => {
    var pool = Pool.new()
    _ = pool.set_target(size, fails_early)
    guests = List.filled_by(size, _ => pool.acquire() else panic("the host is too small"))
    check(edit pool, guests)
    pool.close()
  })
}

fn marked(pool: Pool, guests: [Lease]) -> List<Lease> {
  guests.filter(lease => pool.surplus_pages().has(lease.page))
}

test "giving up on a handler that failed late lets its release stand" {
  closed = with_full_pool(3, (edit pool, guests) => {
    _ = pool.set_target(2, fails_late)
    x = marked(pool, guests)[0]
    expect pool.free(x) is :failed(_)

    expect pool.give_up([x.page]) == GivenUp { dropped: 1 }
    expect pool.counts() == Counts { size: 2, busy: 2 } and pool.target() == 2
    expect pool.retries_due() == 0 and pool.retry().is_empty()
    expect runs_so_far() == [("late", x.page)]
    expect Host.release.calls.size == 1 and not Host.lent.has(x.page)
  })

  expect closed.unfinished.is_empty()
}

// Has the only page's handler fail late. The host then lends that page again, and its new guest's
// lease is returned.
fn fail_late_and_lend_again(edit pool: Pool, guest: Lease) -> Lease {
  _ = pool.set_target(0, fails_late)
  expect pool.free(guest) is :failed(_)
  expect pool.set_target(1, fails_late) == Resize { allocated: 1 }
  next_guest = pool.acquire() else panic("a page is free")
  expect next_guest.page == guest.page
  next_guest
}

test "giving up on a page leaves its new guest, and a mark whose handler hasn't run" {
  _ = with_full_pool(1, (edit pool, guests) => {
    x = fail_late_and_lend_again(edit pool, guests[0])
    _ = pool.set_target(0, fails_early)

    expect pool.give_up([x.page]) == GivenUp { dropped: 1 }
    expect pool.surplus_pages() == [x.page] and pool.target() == 0
    expect pool.free(x) is :failed(_) and pool.retry().size == 1
    expect runs_so_far() == [("late", x.page), ("early", x.page), ("early", x.page)]
  })
}

test "giving up drops each late handler of a page, and no other page's" {
  closed = with_full_pool(3, (edit pool, guests) => {
    _ = pool.set_target(0, fails_late)
    for lease in guests { expect pool.free(lease) is :failed(_) }
    _ = pool.set_target(1, fails_late)
    x = fail_late_and_lend_again(edit pool, pool.acquire() else panic("a page is free"))

    expect x.page == Page(1) and pool.retries_due() == 4
    expect pool.give_up([x.page]) == GivenUp { dropped: 2 }
  })

  expect closed.unfinished == [Page(3), Page(2)]
}
