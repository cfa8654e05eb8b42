import sim
import tasks
import ./tests/helpers {
  Balancer, Witness, closed_after, down, fail_before_release, flaky, just_release, pages_of,
  with_pool,
}

with Host = FakeHost.new(8)

// The balancer will be down that many times, and then up.
fn fail_next(times: Size) {
  for _ in 0..times { Balancer.is_up.answer_next(false) }
  Balancer.is_up.answer_next(true)
}

test "raising the target allocates pages" {
  with_pool((edit pool, _) => {
    expect pool.set_target(3, just_release) == Resize { allocated: 3 }
    expect pool.set_target(3, just_release) == Resize {}
    expect pool.counts() == Counts { size: 3, free: 3 } and Host.lent.size == 3
  })
}

test "the target stops at what the host could give" {
  with_pool((edit pool, _) => {
    expect pool.set_target(1 << 56, just_release) == Resize { allocated: 8, missing: (1 << 56) - 8 }
    expect pool.target() == 8
  })
}

test "a host with no pages leaves every call with nothing to do" with Host = FakeHost.new(0) {
  closed = closed_after((edit pool, _) => {
    expect pool.set_target(3, just_release) == Resize { missing: 3 } and pool.target() == 0
    expect pool.acquire() is none
    expect pool.hurry() == Hurried {} and pool.retry().is_empty()
    expect pool.give_up([Page(1)]) == GivenUp {}
    expect pool.counts() == Counts {}
  })

  expect pages_in(closed) == ([], [], [])
}

test "after a raise that fell short, a number above what the pool got is a raise" {
  with_pool((edit pool, _) => {
    // Another pool has two of the host's eight pages, for a while.
    var other = Pool.new()
    _ = other.set_target(2, just_release)
    expect pool.set_target(10, just_release) == Resize { allocated: 6, missing: 4 }
    expect pool.target() == 6

    _ = other.set_target(0, just_release)
    _ = other.close()
    expect pool.set_target(8, just_release, each(Urgency.all)) == Resize { allocated: 2 }
  })
}

test "free pages go back at once" {
  with_pool(free: 3, busy: 1, (edit pool, leases) => {
    expect pool.set_target(1, just_release) == Resize { released: 3 }
    expect Host.lent.keys() == pages_of(leases) and Witness.ran never called
  })
}

test "a page goes to one guest at a time" {
  with_pool(busy: 2, (edit pool, leases) => {
    expect leases[0].page != leases[1].page and pool.acquire() is none
    expect pool.free(leases[0]) == :kept
    expect pool.acquire()?.page == leases[0].page
  })
}

test "a host that allocates a page twice causes a panic" {
  sim.allow_panics(1)
  Host.allocate.answer_next(Page(1))
  Host.allocate.answer_next(Page(1))
  expect tasks.isolated(() => with_pool(free: 2, (_, _) => {})) fails tasks.StopReport {
    reason: :panic,
    ..,
  }
}

test "a busy page is marked, and is released when its guest frees it" {
  with_pool(free: 1, busy: 2, (edit pool, leases) => {
    expect pool.set_target(0, just_release) == Resize { released: 1, marked: 2 }
    expect pool.counts() == Counts { size: 2, surplus: 2 } and Host.lent == Set.of(pages_of(leases))

    expect pool.free(leases[0]) == :released
    expect Witness.ran(page: leases[0].page, was_committed: false) called
      and Witness.ran.calls.size == 1
    expect pool.counts() == Counts { size: 1, surplus: 1 } and Host.lent.keys() == [leases[1].page]
    expect pool.free(leases[0]) fails NotInUse { .. }
  })
}

test "a page that wasn't marked stays in the pool" {
  with_pool(busy: 2, (edit pool, leases) => {
    expect pool.set_target(1, just_release) == Resize { marked: 1 }
    expect pool.free(leases[0]) == :kept
    expect pool.counts() == Counts { size: 2, free: 1, surplus: 1 }
  })
}

test "a page is released once, however often its handler commits" {
  commits = each(0..3)
  with_pool(busy: 1, (edit pool, leases) => {
    _ = pool.set_target(0, (edit release) => {
      for _ in 0..commits { release.commit() }
    })

    expect pool.free(leases[0]) == :released and Host.release.calls.size == 1
  })
}

test "each page keeps the handler of the shrink that marked it" {
  with_pool(busy: 2, (edit pool, leases) => {
    _ = pool.set_target(1, just_release)
    _ = pool.set_target(0, (edit release) => release.commit())
    expect pool.free(leases[0]) == :released and Witness.ran never called
    expect pool.free(leases[1]) == :released and Witness.ran(page: leases[1].page) called
  })
}

// The free, busy and unfinished ones.
fn pages_in(closed: Closed) -> (List<Page>, List<Page>, List<Page>) {
  (closed.free.map(deed => deed.page), closed.busy.map(deed => deed.page), closed.unfinished)
}

test "closing hands over the pages, and runs no handler" {
  closed = closed_after(busy: 2, (edit pool, leases) => {
    _ = pool.set_target(1, just_release)
    expect pool.free(leases[0]) == :kept
  })

  expect pages_in(closed) == ([Page(2)], [Page(1)], [])
  expect Host.release never called and Witness.ran never called
}

test "the caller can give back each page that closing hands over" {
  var host = FakeHost.new(4)
  Closed { free, busy, .. } = with Host = edit host {
    closed_after(busy: 4, (edit pool, leases) => {
      _ = pool.set_target(2, fail_before_release)
      expect pool.free(leases[0]) == :kept and pool.free(leases[3]) is :failed(_)
    })
  }

  expect host.lent.size == 4
  for deed in take free { host.release(deed) }
  expect host.lent.size == 2
  for deed in take busy { host.release(deed) }
  expect host.lent.is_empty()
}

test "raising the target withdraws marks before it allocates" {
  with_pool(busy: 3, (edit pool, _) => {
    _ = pool.set_target(0, just_release)
    expect pool.set_target(2, just_release) == Resize { withdrawn: 2 }
    expect pool.set_target(5, just_release) == Resize { withdrawn: 1, allocated: 2 }
    expect pool.counts() == Counts { size: 5, free: 2, busy: 3 }
  })
}

test "one raise can withdraw marks, allocate and fall short" with Host = FakeHost.new(3) {
  with_pool(busy: 2, (edit pool, _) => {
    expect pool.set_target(0, just_release) == Resize { marked: 2 }
    expect pool.set_target(5, just_release) == Resize { withdrawn: 2, allocated: 1, missing: 2 }
    expect pool.target() == 3 and pool.counts() == Counts { size: 3, free: 1, busy: 2 }
    expect pool.total_reduction == 2 and pool.total_released == 0
  })
}

test "a withdrawn mark's handler does nothing when the page is freed" {
  with_pool(busy: 1, (edit pool, leases) => {
    _ = pool.set_target(0, just_release)
    _ = pool.set_target(1, just_release)
    expect pool.free(leases[0]) == :kept
    expect Witness.ran never called and Host.release never called
  })
}

test "marking a page again doesn't revive its withdrawn handler" {
  with_pool(busy: 1, (edit pool, leases) => {
    _ = pool.set_target(0, just_release)
    _ = pool.set_target(1, just_release)
    _ = pool.set_target(0, (edit release) => release.commit())
    expect pool.free(leases[0]) == :released
    expect Witness.ran never called and Host.release.calls.size == 1
  })
}

test "a handler that fails after releasing its page doesn't release it again" {
  fail_next(2)
  with_pool(busy: 1, (edit pool, leases) => {
    _ = pool.set_target(0, (edit release) => flaky(edit release, commits_first: true))
    failed = Failed { page: leases[0].page, is_released: true, error: down }
    expect pool.free(leases[0]) == :failed(failed)
    expect pool.counts() == Counts {} and pool.retries_due() == 1

    expect pool.retry() == [failed]
    expect pool.retry().is_empty() and pool.retries_due() == 0
    expect pool.retry().is_empty()
    expect Witness.ran.calls.map(call => call.args.was_committed) == [false, true, true]
    expect Host.release.calls.size == 1
  })
}

test "a page stays surplus until a run of its handler releases it" {
  fail_next(2)
  with_pool(busy: 1, (edit pool, leases) => {
    _ = pool.set_target(0, (edit release) => flaky(edit release, commits_first: false))
    failed = Failed { page: leases[0].page, is_released: false, error: down }
    expect pool.free(leases[0]) == :failed(failed)
    expect pool.free(leases[0]) fails NotInUse { .. }
    expect pool.retry() == [failed]
    expect pool.counts() == Counts { size: 1, surplus: 1 } and pool.acquire() is none
    expect Host.release never called

    expect pool.retry().is_empty()
    expect pool.counts() == Counts {} and Host.release.calls.size == 1
  })
}

test "a retry doesn't release a page that the host has given to the pool again" {
  fail_next(1)
  with_pool(busy: 1, (edit pool, leases) => {
    _ = pool.set_target(0, (edit release) => flaky(edit release, commits_first: true))
    expect pool.free(leases[0]) is :failed(_)
    expect pool.set_target(1, just_release) == Resize { allocated: 1 }
    expect pool.acquire()?.page == leases[0].page
    _ = pool.set_target(0, just_release)

    expect pool.retry().is_empty()
    expect Host.lent.keys() == pages_of(leases) and pool.counts() == Counts { size: 1, surplus: 1 }
  })
}

test "a retry doesn't release a page that the host has lent to another pool"
    with Host = FakeHost.new(1) {
  fail_next(1)
  with_pool(busy: 1, (edit first, leases) => {
    var second = Pool.new()
    expect second.set_target(1, just_release) == Resize { missing: 1 }
    _ = first.set_target(0, (edit release) => flaky(edit release, commits_first: true))
    expect first.free(leases[0])
      == :failed(Failed { page: Page(1), is_released: true, error: down })
    expect second.set_target(1, just_release) == Resize { allocated: 1 }
    expect second.acquire()?.page == Page(1)

    expect first.retry().is_empty() and Witness.ran.calls.size == 2
    expect Host.release.calls.size == 1 and Host.lent.keys() == [Page(1)]
    expect second.counts() == Counts { size: 1, busy: 1 }
    _ = second.close()
  })
}

// This never commits, and fails if the part that it isolates panics.
fn isolate_a_risky_part(edit _release: Release) {
  is_up = Balancer.is_up()
  tasks.isolated(() => if not is_up { panic("no balancer") }) catch _ { fail down }
}

test "a handler that isolates a panic is retried like any other" {
  sim.allow_panics(1)
  fail_next(1)
  with_pool(busy: 1, (edit pool, leases) => {
    _ = pool.set_target(0, isolate_a_risky_part)
    expect pool.free(leases[0])
      == :failed(Failed { page: Page(1), is_released: false, error: down })
    expect pool.counts() == Counts { size: 1, surplus: 1 } and Host.release never called

    expect pool.retry().is_empty() and pool.counts() == Counts {}
    expect Host.release.calls.size == 1 and Host.lent.is_empty()
  })
}

fn release_and_sleep(edit release: Release) {
  release.commit()
  if tasks.sleep(1m) is not :woke { fail down }
}

test "a deadline that cuts a handler short after its release leaves it due for a retry" {
  with_pool(busy: 1, (edit pool, leases) => {
    _ = pool.set_target(0, release_and_sleep)
    tasks.limit_waits(1s, () => {
      failed = Failed { page: Page(1), is_released: true, error: down }
      expect pool.free(leases[0]) == :failed(failed)
      expect pool.counts() == Counts {} and pool.retries_due() == 1
      expect pool.retry() == [failed]
    })

    expect Host.release.calls.size == 1 and Host.lent.is_empty()
  })
}

test "a stalled page's mark is withdrawn first, and its handler isn't retried" {
  with_pool(busy: 2, (edit pool, leases) => {
    _ = pool.set_target(0, fail_before_release)
    expect pool.free(leases[1]) is :failed(_)
    expect pool.set_target(1, just_release) == Resize { withdrawn: 1 }
    expect pool.retries_due() == 0 and pool.retry().is_empty()
    expect pool.acquire()?.page == leases[1].page and Host.release never called
  })
}

test "one handler's failure doesn't hold up another's retry" {
  for _ in 0..2 { Balancer.is_up.answer_next(false) }
  fail_next(1)
  with_pool(busy: 2, (edit pool, leases) => {
    _ = pool.set_target(0, (edit release) => flaky(edit release, commits_first: false))
    for lease in leases { expect pool.free(lease) is :failed(_) }
    expect pool.retry().size == 1
    expect pool.counts() == Counts { size: 1, surplus: 1 }
  })
}

test "closing reports the handlers that never succeeded" {
  for _ in 0..2 { Balancer.is_up.answer_next(false) }
  closed = closed_after(busy: 2, (edit pool, leases) => {
    _ = pool.set_target(1, (edit release) => flaky(edit release, commits_first: true))
    _ = pool.set_target(0, (edit release) => flaky(edit release, commits_first: false))
    for lease in leases { expect pool.free(lease) is :failed(_) }
  })

  expect pages_in(closed) == ([Page(2)], [], [Page(1)])
  expect Host.lent.keys() == [Page(2)]
}

expect "{NotInUse { page: Page(7) }}" == "that lease of page 7 isn't in use"
