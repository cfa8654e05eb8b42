// Giving up on handlers that keep failing.
import hugepool { Counts, Failed, FakeHost, GivenUp, Host, Hurried, Lease, Page, Pool, Resize }
import ./helpers {
  Balancer, Witness, closed_after, down, fail_after_release, fail_before_release, flaky,
  just_release, pages_of, with_pool,
}

with Host = FakeHost.new(8)

// The name and the page of each run so far.
fn runs_so_far() -> List<(Text, Page)> {
  Witness.ran.calls.map(call => (call.args.name, call.args.page))
}

fn marked(pool: Pool, guests: [Lease]) -> List<Lease> {
  guests.filter(lease => pool.surplus_pages().has(lease.page))
}

test "giving up on an unfinished handler lets its release stand" {
  closed = closed_after(busy: 3, (edit pool, guests) => {
    _ = pool.set_target(2, fail_after_release)
    x = marked(pool, guests)[0]
    expect pool.free(x) is :failed(_)

    expect pool.give_up([x.page]) == GivenUp { dropped: 1 }
    expect pool.counts() == Counts { size: 2, busy: 2 } and pool.target() == 2
    expect pool.retries_due() == 0 and pool.retry().is_empty()
    expect runs_so_far() == [("unfinished", x.page)]
    expect Host.release.calls.size == 1 and not Host.lent.has(x.page)
  })

  expect closed.unfinished.is_empty()
}

// Leaves the only page's handler unfinished. The host then lends that page again, and its new
// guest's lease is returned.
fn leave_unfinished_and_lend_again(edit pool: Pool, guest: Lease) -> Lease {
  _ = pool.set_target(0, fail_after_release)
  expect pool.free(guest) is :failed(_)
  expect pool.set_target(1, fail_after_release) == Resize { allocated: 1 }
  next_guest = pool.acquire() else panic("a page is free")
  expect next_guest.page == guest.page
  next_guest
}

test "giving up on a page leaves its new guest, and a mark whose handler hasn't run" {
  with_pool(busy: 1, (edit pool, guests) => {
    x = leave_unfinished_and_lend_again(edit pool, guests[0])
    _ = pool.set_target(0, fail_before_release)

    expect pool.give_up([x.page]) == GivenUp { dropped: 1 }
    expect pool.surplus_pages() == [x.page] and pool.target() == 0
    expect pool.free(x) is :failed(_) and pool.retry().size == 1
    expect runs_so_far() == [("unfinished", x.page), ("stalled", x.page), ("stalled", x.page)]
  })
}

test "giving up drops each unfinished handler of a page, and no other page's" {
  closed = closed_after(busy: 3, (edit pool, guests) => {
    _ = pool.set_target(0, fail_after_release)
    for lease in guests { expect pool.free(lease) is :failed(_) }
    _ = pool.set_target(1, fail_after_release)
    x = leave_unfinished_and_lend_again(edit pool, pool.acquire() else panic("a page is free"))

    expect x.page == Page(1) and pool.retries_due() == 4
    expect pool.give_up([x.page]) == GivenUp { dropped: 2 }
  })

  expect closed.unfinished == [Page(3), Page(2)]
}

test "giving up on a stalled page withdraws its mark" {
  with_pool(busy: 3, (edit pool, guests) => {
    _ = pool.set_target(2, fail_before_release)
    x = marked(pool, guests)[0]
    expect pool.free(x) is :failed(_)

    expect pool.give_up([x.page]) == GivenUp { dropped: 1, withdrawn: 1 }
    expect pool.target() == 3 and pool.counts() == Counts { size: 3, free: 1, busy: 2 }
    expect pool.retries_due() == 0 and pool.total_reduction == 1 and pool.total_released == 0
    expect pool.retry().is_empty() and runs_so_far() == [("stalled", x.page)]
    expect pool.acquire()?.page == x.page and Host.release never called
  })
}

test "giving up ignores a page with no retry due, and one that's named again" {
  with_pool(busy: 4, (edit pool, guests) => {
    _ = pool.set_target(1, fail_before_release)
    [x, y, z] = marked(pool, guests) else panic("three pages are marked")
    expect pool.free(x) is :failed(_) and pool.free(y) is :failed(_)

    expect pool.give_up([x.page, z.page, x.page, Page(99)]) == GivenUp { dropped: 1, withdrawn: 1 }
    expect pool.target() == 2 and pool.counts() == Counts { size: 4, free: 1, busy: 1, surplus: 2 }
    expect Set.of(pool.surplus_pages()) == Set.of([y.page, z.page])
    expect pool.retry().size == 1
    expect runs_so_far() == [("stalled", x.page), ("stalled", y.page), ("stalled", y.page)]
    expect pool.give_up([x.page]) == GivenUp {} and pool.give_up([]) == GivenUp {}
  })
}

test "giving up drops the handlers from each time that the host lent a page" {
  with_pool(busy: 1, (edit pool, guests) => {
    x = leave_unfinished_and_lend_again(edit pool, guests[0])
    _ = pool.set_target(0, fail_before_release)
    expect pool.free(x) is :failed(_) and pool.retries_due() == 2

    expect pool.give_up([x.page]) == GivenUp { dropped: 2, withdrawn: 1 }
    expect pool.set_target(0, fail_before_release) == Resize { released: 1 }
    expect runs_so_far() == [("unfinished", x.page), ("stalled", x.page)]
    expect pool.total_reduction == 3 and pool.total_released == 2
  })
}

// Lowers the target by `count`, and frees the pages that this marks, which are left stalled.
fn stall(edit pool: Pool, guests: [Lease], count: Size) -> List<Page> {
  _ = pool.set_target(pool.target() - count, fail_before_release)
  leases = marked(pool, guests)
  for lease in leases { expect pool.free(lease) is :failed(_) }
  pages_of(leases)
}

test "urgent marks take the first pages that are given up, in order, and the rest become free" {
  with_pool(busy: 6, (edit pool, guests) => {
    [x, y, z] = stall(edit pool, guests, 3) else panic("three pages are stalled")
    _ = pool.set_target(2, fail_before_release)
    _ = pool.set_target(1, just_release, :urgent)
    _ = pool.set_target(0, fail_after_release, :urgent)

    failures = [Failed { page: x, is_released: true, error: down }]
    expect pool.give_up([y, x, z]) == GivenUp { dropped: 3, withdrawn: 3, released: 2, failures }
    expect runs_so_far()[3..] == [("success", y), ("unfinished", x)]
    expect pool.target() == 3 and pool.counts() == Counts { size: 4, free: 1, busy: 2, surplus: 1 }
    expect pool.urgent_waiting() == 0 and pool.retry() == failures
    expect pool.total_reduction == 6 and pool.total_released == 2
    expect pool.acquire()?.page == z
  })
}

test "a page that's named twice takes one urgent mark, whose handler stays due if it fails" {
  is_released = each(false, true)
  with_pool(busy: 3, (edit pool, guests) => {
    x = stall(edit pool, guests, 1)[0]
    _ = pool.set_target(0, (edit release) => {
      if is_released { fail_after_release(edit release) } else { fail_before_release(edit release) }
    }, :urgent)

    failures = [Failed { page: x, is_released, error: down }]
    expect pool.give_up([x, x])
      == GivenUp { dropped: 1, withdrawn: 1, released: Int(is_released), failures }
    expect pool.target() == 1 and pool.counts().free == 0 and pool.urgent_waiting() == 1
    expect Witness.ran.calls.size == 2 and pool.retry() == failures
  })
}

test "giving up on an unfinished handler moves no urgent mark" {
  with_pool(busy: 2, (edit pool, guests) => {
    _ = pool.set_target(0, fail_after_release, :urgent)
    expect pool.free(guests[0]) is :failed(_)

    expect pool.give_up(pages_of(guests)) == GivenUp { dropped: 1 }
    expect pool.urgent_waiting() == 1 and Witness.ran.calls.size == 1
  })
}

test "giving up on a page that a hurry stalled lets the shrink's other mark release it" {
  for is_up in [false, true] { Balancer.is_up.answer_next(is_up) }
  with_pool(busy: 3, (edit pool, guests) => {
    _ = pool.set_target(1, (edit release) => flaky(edit release, commits_first: false))
    x = guests.filter(lease => not pool.surplus_pages().has(lease.page))[0]
    expect pool.free(x) == :kept
    failures = [Failed { page: x.page, is_released: false, error: down }]
    expect pool.hurry() == Hurried { made_urgent: 2, failures }

    expect pool.give_up([x.page]) == GivenUp { dropped: 1, withdrawn: 1, released: 1 }
    expect Host.release.calls.size == 1 and not Host.lent.has(x.page)
    expect pool.target() == 2 and pool.counts() == Counts { size: 2, busy: 2 }
    expect pool.total_reduction == 2 and pool.total_released == 1
  })
}

test "giving up again and again on a broken handler undoes the whole of its urgent shrink" {
  with_pool(busy: 3, (edit pool, guests) => {
    _ = pool.set_target(0, fail_before_release, :urgent)
    expect pool.free(guests[0]) is :failed(_)
    for _ in 0..3 { expect pool.give_up([guests[0].page]).withdrawn == 1 }
    expect pool.counts() == Counts { size: 3, free: 1, busy: 2 } and pool.retries_due() == 0
    expect Host.release never called
  })
}
