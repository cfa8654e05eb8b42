// Frees arrive as messages, so one may come again at any time.
import hugepool { Counts, FakeHost, Host, Lease, NotInUse, Page, Pool, Resize }
import ./helpers { Witness, fail_before_release, just_release, with_pool }

with Host = FakeHost.new(4)

fn acquire_page_1(edit pool: Pool) -> Lease {
  lease = pool.acquire() else panic("no page is free")
  expect lease.page == Page(1)
  lease
}

const refusal = NotInUse { page: Page(1) }

test "a repeated free doesn't take the page from its next guest" {
  with_pool(free: 1, (edit pool, _) => {
    a = acquire_page_1(edit pool)
    expect pool.free(a) == :kept
    b = acquire_page_1(edit pool)

    expect pool.free(a) fails refusal
    expect pool.counts() == Counts { size: 1, busy: 1 } and pool.acquire() is none
    expect pool.free(b) == :kept
  })
}

test "a repeated free doesn't release the next guest's marked page" {
  with_pool(free: 1, (edit pool, _) => {
    a = acquire_page_1(edit pool)
    expect pool.free(a) == :kept
    b = acquire_page_1(edit pool)
    expect pool.set_target(0, just_release) == Resize { marked: 1 }

    expect pool.free(a) fails refusal
    expect Witness.ran never called and Host.release never called
    expect pool.counts() == Counts { size: 1, surplus: 1 }
    expect pool.free(b) == :released and pool.total_released == 1
  })
}

test "a repeated free is refused after its page has left the pool and come back" {
  with_pool(free: 1, (edit pool, _) => {
    a = acquire_page_1(edit pool)
    _ = pool.set_target(0, just_release)
    expect pool.free(a) == :released
    _ = pool.set_target(1, just_release)
    b = acquire_page_1(edit pool)

    expect pool.free(a) fails refusal
    expect pool.free(b) == :kept
  })
}

test "a free can't be repeated even if its handler failed" {
  with_pool(free: 1, (edit pool, _) => {
    a = acquire_page_1(edit pool)
    _ = pool.set_target(0, fail_before_release)
    expect pool.free(a) is :failed(failed) and not failed.is_released

    expect pool.free(a) fails refusal
    expect Witness.ran.calls.size == 1 and pool.retries_due() == 1

    expect pool.set_target(1, just_release) == Resize { withdrawn: 1 }
    _ = acquire_page_1(edit pool)
    expect pool.free(a) fails refusal
    expect pool.counts() == Counts { size: 1, busy: 1 }
  })
}

test "a guest can free its page after a mark has come and gone" {
  with_pool(busy: 2, (edit pool, leases) => {
    expect pool.set_target(0, just_release) == Resize { marked: 2 }
    expect pool.set_target(2, just_release) == Resize { withdrawn: 2 }

    for lease in leases { expect pool.free(lease) == :kept }
    expect Witness.ran never called
  })
}

test "none of a page's 100,000 earlier guests can free it" {
  with_pool(free: 1, (edit pool, _) => {
    earlier = List.filled_by(100_000, _ => {
      lease = acquire_page_1(edit pool)
      expect pool.free(lease) == :kept
      lease
    })

    latest = acquire_page_1(edit pool)
    for lease in earlier { expect pool.free(lease) fails refusal }
    expect pool.free(latest) == :kept
  })
}
