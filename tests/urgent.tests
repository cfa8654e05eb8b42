// Urgent shrinks and hurrying.
import hugepool {
  Counts, Failed, FakeHost, Freed, Host, Hurried, Lease, NotInUse, Page, Pool, Release, Resize,
}
import ./helpers {
  Balancer, Witness, closed_after, down, fail_before_release, flaky, pages_of, release_as,
  with_pool,
}

with Host = FakeHost.new(8)

fn p(edit release: Release) { release_as("P", edit release) }

fn q(edit release: Release) { release_as("Q", edit release) }

fn r(edit release: Release) { release_as("R", edit release) }

fn fail_once_after_release(edit release: Release) {
  is_retry = release.is_committed()
  release_as("failing once", edit release)
  if not is_retry { fail down }
}

fn asking_first(edit release: Release) { flaky(edit release, commits_first: false) }

// Picks a guest whose page isn't listed as surplus, and takes it off the list.
fn unmarked(pool: Pool, edit guests: List<Lease>) -> Lease {
  surplus = pool.surplus_pages()
  guests.remove(
    guests.find_where(lease => not surplus.has(lease.page)) else panic("all are marked")
  )
}

fn guest_of(page: Page, edit guests: List<Lease>) -> Lease {
  guests.remove(guests.find_where(lease => lease.page == page) else panic("no guest has {page}"))
}

fn free_unmarked(edit pool: Pool, edit guests: List<Lease>) -> Freed {
  lease = unmarked(pool, edit guests)
  pool.free(lease)
}

test "an urgent shrink releases free pages first, and only its own marks are urgent" {
  with_pool(busy: 5, (edit pool, guests) => {
    expect pool.set_target(4, p) == Resize { marked: 1 }
    expect pool.free(guests[0]) == :kept
    expect pool.set_target(1, q, :urgent) == Resize { released: 1, marked: 2 }
    expect pool.set_target(0, r) == Resize { marked: 1 }
    expect pool.urgent_waiting() == 2 and pool.counts() == Counts { size: 4, surplus: 4 }
  })
}

test "urgency makes no difference unless the target is lowered" {
  with_pool(busy: 3, (edit pool, guests) => {
    _ = pool.set_target(1, p)
    expect pool.set_target(1, q, :urgent) == Resize {}
    expect pool.set_target(2, q, :urgent) == Resize { withdrawn: 1 }
    expect pool.urgent_waiting() == 0 and pool.free(guests[0]) == :kept
    expect pool.set_target(4, q, :urgent) == Resize { withdrawn: 1, allocated: 1 }
  })
}

test "a raise withdraws ordinary marks, and then those that became urgent last" {
  with_pool(busy: 4, (edit pool, _) => {
    _ = pool.set_target(3, p)
    ordinary = pool.surplus_pages()
    _ = pool.set_target(2, q, :urgent)
    first_urgent = pool.surplus_pages().filter(page => not ordinary.has(page))
    _ = pool.set_target(1, r, :urgent)
    _ = pool.set_target(0, p)

    expect pool.set_target(2, p) == Resize { withdrawn: 2 } and pool.urgent_waiting() == 2
    expect pool.set_target(3, p) == Resize { withdrawn: 1 } and pool.surplus_pages() == first_urgent
  })
}

test "closing treats both kinds of mark alike" {
  closed = closed_after(busy: 3, (edit pool, _) => {
    _ = pool.set_target(2, p)
    _ = pool.set_target(1, q, :urgent)
  })

  expect closed.busy.size == 3 and closed.free.is_empty() and closed.unfinished.is_empty()
  expect Host.release never called and Witness.ran never called
}

test "closing in the middle of an urgent shrink tells a stalled page from an unfinished one" {
  x = Page(1)
  y = Page(2)
  closed = closed_after(busy: 4, (edit pool, leases) => {
    var guests = copy leases
    _ = pool.set_target(
      1,
      (edit release) => flaky(edit release, commits_first: release.page == x),
      :urgent,
    )

    for (page, is_released) in [(x, true), (y, false)] {
      Balancer.is_up.answer_next(false)
      expect pool.free(guest_of(page, edit guests))
        == :failed(Failed { page, is_released, error: down })
    }

    expect pool.urgent_waiting() == 1
  })

  expect closed.free.map(deed => deed.page) == [y] and closed.unfinished == [x]
  expect closed.busy.map(deed => deed.page).sorted() == [Page(3), Page(4)]
  expect Witness.ran.calls.size == 2
  expect Host.release.calls.size == 1 and Host.lent == Set.of([y, Page(3), Page(4)])
}

test "an urgent shrink takes the first pages to be freed" {
  with_pool(busy: 4, (edit pool, leases) => {
    var guests = copy leases
    expect pool.set_target(2, p, :urgent) == Resize { marked: 2 } and pool.urgent_waiting() == 2

    for lease in [unmarked(pool, edit guests), unmarked(pool, edit guests)] {
      expect pool.free(lease) == :released
      expect Witness.ran("P", lease.page) called and not Host.lent.has(lease.page)
    }

    expect pool.counts() == Counts { size: 2, busy: 2 } and pool.urgent_waiting() == 0
    expect pool.surplus_pages().is_empty()
    for lease in guests { expect pool.free(lease) == :kept }
    expect Witness.ran.calls.size == 2 and pool.total_released == 2
  })
}

test "urgent marks move in order, and only to an unmarked page whose free is accepted" {
  with_pool(busy: 5, (edit pool, leases) => {
    var guests = copy leases
    _ = pool.set_target(4, p)
    with_p = guest_of(pool.surplus_pages()[0], edit guests)
    _ = pool.set_target(3, q, :urgent)
    _ = pool.set_target(2, r, :urgent)

    first = unmarked(pool, edit guests)
    expect pool.free(first) == :released and Witness.ran("Q", first.page) called
    expect pool.free(with_p) == :released and Witness.ran("P", with_p.page) called
    expect pool.urgent_waiting() == 1
    expect pool.free(first) fails NotInUse { page: first.page }
    expect pool.urgent_waiting() == 1

    second = unmarked(pool, edit guests)
    expect pool.free(second) == :released and Witness.ran("R", second.page) called
    expect pool.free(guests[0]) == :kept and Witness.ran.calls.size == 3
  })
}

test "a page with an urgent mark of its own uses that one, and the others keep their order" {
  with_pool(busy: 5, (edit pool, leases) => {
    var guests = copy leases
    _ = pool.set_target(4, p, :urgent)
    with_p = pool.surplus_pages()[0]
    _ = pool.set_target(3, q, :urgent)
    with_q = pool.surplus_pages().filter(page => page != with_p)[0]
    _ = pool.set_target(2, r, :urgent)

    expect pool.free(guest_of(with_q, edit guests)) == :released
    for _ in 0..2 { expect free_unmarked(edit pool, edit guests) == :released }
    expect Witness.ran.calls.map(call => call.args.name).join("") == "QPR"
  })
}

test "a raise frees no page while an urgent mark is waiting" {
  with_pool(busy: 4, (edit pool, leases) => {
    var guests = copy leases
    _ = pool.set_target(3, p)
    _ = pool.set_target(1, fail_before_release, :urgent)
    lease = unmarked(pool, edit guests)
    expect pool.free(lease) == :failed(Failed { page: lease.page, is_released: false, error: down })

    expect pool.set_target(2, p) == Resize { withdrawn: 1 } and pool.urgent_waiting() == 1
    expect pool.counts().free == 0 and pool.retries_due() == 1
    expect pool.set_target(3, p) == Resize { withdrawn: 1 } and pool.urgent_waiting() == 0
    expect pool.counts().free == 0 and pool.retries_due() == 1
    expect pool.set_target(5, p) == Resize { withdrawn: 1, allocated: 1 }
    expect pool.counts() == Counts { size: 5, free: 2, busy: 3 } and pool.retries_due() == 0
  })
}

test "hurrying moves ordinary marks to free pages, and makes the rest urgent" {
  with_pool(busy: 4, (edit pool, leases) => {
    var guests = copy leases
    _ = pool.set_target(2, p)
    for _ in 0..2 { expect free_unmarked(edit pool, edit guests) == :kept }
    new_guest = pool.acquire() else panic("two pages are free")

    expect pool.hurry() == Hurried { made_urgent: 2, released: 1 }
    expect pool.counts() == Counts { size: 3, busy: 2, surplus: 1 }
    expect pool.target() == 2 and pool.total_reduction == 2
    expect pool.hurry() == Hurried {}
    expect pool.free(new_guest) == :released and pool.counts() == Counts { size: 2, busy: 2 }
  })
}

test "a mark whose handler has run stays on its page" {
  for is_up in [false, true] { Balancer.is_up.answer_next(is_up) }
  with_pool(busy: 3, (edit pool, leases) => {
    var guests = copy leases
    _ = pool.set_target(2, asking_first, :urgent)
    x = unmarked(pool, edit guests)
    expect pool.free(x) == :failed(Failed { page: x.page, is_released: false, error: down })
    expect pool.surplus_pages() == [x.page] and pool.urgent_waiting() == 0
    expect pool.retries_due() == 1

    expect pool.free(guests[0]) == :kept
    expect pool.hurry() == Hurried {} and Witness.ran.calls.size == 1
    expect pool.retry().is_empty()
    expect Witness.ran.calls.map(call => call.args.page) == [x.page, x.page]
    expect Host.release.calls.size == 1 and not Host.lent.has(x.page)
    expect pool.counts() == Counts { size: 2, free: 1, busy: 1 }
  })
}

test "hurried marks wait behind those that were already urgent" {
  with_pool(busy: 4, (edit pool, leases) => {
    var guests = copy leases
    _ = pool.set_target(3, p)
    _ = pool.set_target(2, q, :urgent)
    expect pool.hurry() == Hurried { made_urgent: 1 }
    _ = pool.set_target(1, r, :urgent)
    expect pool.set_target(2, p) == Resize { withdrawn: 1 }

    for _ in 0..2 { expect free_unmarked(edit pool, edit guests) == :released }
    for lease in guests { expect pool.free(lease) == :kept }
    expect Witness.ran.calls.map(call => call.args.name).join("") == "QP"
  })
}

test "a hurry counts pages whose handlers fail after releasing them" {
  with_pool(busy: 4, (edit pool, leases) => {
    var guests = copy leases
    _ = pool.set_target(2, fail_once_after_release)
    freed = [unmarked(pool, edit guests), unmarked(pool, edit guests)]
    for lease in freed { expect pool.free(lease) == :kept }

    hurried = pool.hurry()
    expect hurried.made_urgent == 2 and hurried.released == 2
    expect hurried.failures.sorted_by(failed => failed.page)
      == freed
        .map(lease => Failed { page: lease.page, is_released: true, error: down })
        .sorted_by(failed => failed.page)

    expect pool.retry().is_empty() and Host.release.calls.size == 2
    expect Host.lent == Set.of(pages_of(guests))
    expect pool.counts() == Counts { size: 2, busy: 2 }
  })
}

test "a hurry doesn't count a page whose handler fails first, and goes on to the rest" {
  for is_up in [false, true] { Balancer.is_up.answer_next(is_up) }
  with_pool(busy: 4, (edit pool, leases) => {
    var guests = copy leases
    _ = pool.set_target(2, asking_first)
    for _ in 0..2 { expect free_unmarked(edit pool, edit guests) == :kept }

    hurried = pool.hurry()
    failed = Failed { page: pool.surplus_pages()[0], is_released: false, error: down }
    expect hurried == Hurried { made_urgent: 2, released: 1, failures: [failed] }
    expect pool.counts() == Counts { size: 3, busy: 2, surplus: 1 } and pool.retries_due() == 1
  })
}

test "hurrying doesn't make later shrinks urgent" {
  with_pool(busy: 3, (edit pool, leases) => {
    var guests = copy leases
    expect pool.hurry() == Hurried {}
    _ = pool.set_target(2, p)
    expect pool.urgent_waiting() == 0 and free_unmarked(edit pool, edit guests) == :kept
  })
}
