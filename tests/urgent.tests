// Urgent shrinks and hurrying.
import hugepool { Counts, FakeHost, Host, Lease, Page, Pool, Release, Resize }
import runs

with Host = FakeHost.new(8)

// Handlers tell this that they've run.
port Witness {
  ran(name: Text, page: Page)
}

fn succeeding(edit release: Release, name: Str) {
  Witness.ran(name, release.page)
  release.commit()
}

fn p(edit release: Release) { succeeding(edit release, "P") }

fn q(edit release: Release) { succeeding(edit release, "Q") }

fn r(edit release: Release) { succeeding(edit release, "R") }

// Runs `check` on a pool whose pages are all busy, and gives it their leases.
fn with_full_pool(size: Size, check: scope fn(edit Pool, edit List<Lease>)) {
  runs.keeping(() => {
    var pool = Pool.new()
    _ = pool.set_target(size, p)
    var guests = List.filled_by(size, _ => pool.acquire() else panic("the host is too small"))
    check(edit pool, edit guests)
    _ = pool.close()
  })
}

test "an urgent shrink releases free pages first, and only its own marks are urgent" {
  with_full_pool(5, (edit pool, edit guests) => {
    expect pool.set_target(4, p) == Resize { marked: 1 }
    expect pool.free(guests[0]) == :kept
    expect pool.set_target(1, q, :urgent) == Resize { released: 1, marked: 2 }
    expect pool.set_target(0, r) == Resize { marked: 1 }
    expect pool.urgent_waiting() == 2 and pool.counts() == Counts { size: 4, surplus: 4 }
  })
}

test "urgency makes no difference unless the target is lowered" {
  with_full_pool(3, (edit pool, edit guests) => {
    _ = pool.set_target(1, p)
    expect pool.set_target(1, q, :urgent) == Resize {}
    expect pool.set_target(2, q, :urgent) == Resize { withdrawn: 1 }
    expect pool.urgent_waiting() == 0 and pool.free(guests[0]) == :kept
    expect pool.set_target(4, q, :urgent) == Resize { withdrawn: 1, allocated: 1 }
  })
}

test "a raise withdraws ordinary marks, and then those that became urgent last" {
  with_full_pool(4, (edit pool, edit _guests) => {
    _ = pool.set_target(3, p)
    ordinary = pool.surplus_pages()
    _ = pool.set_target(2, q, :urgent)
    first_urgent = pool.surplus_pages().filter(page => not ordinary.has(page))
    _ = pool.set_target(1, r, :urgent)
    _ = pool.set_target(0, p)

    expect pool.set_target(2, p) == Resize { withdrawn: 2 } and pool.urgent_waiting() == 2
    expect pool.set_target(3, p) == Resize { withdrawn: 1 } and pool.surplus_pages() == first_urgent
  })
}

test "closing treats both kinds of mark alike" {
  closed = runs.keeping(() => {
    var pool = Pool.new()
    _ = pool.set_target(3, p)
    for _ in 0..3 { expect pool.acquire() is not none }
    _ = pool.set_target(2, p)
    _ = pool.set_target(1, q, :urgent)
    pool.close()
  })

  expect closed.busy.size == 3 and closed.free.is_empty() and closed.unfinished.is_empty()
  expect Host.release never called and Witness.ran never called
}
