// These are outside the package's folder, so they can only use FakeHost as a user's tests can.
import hugepool { Deed, FakeHost, Host, Page, Resize }
import ./helpers { closed_after, just_release, with_pool }

test "a closed pool's deeds can be given back to the test host" {
  var host = FakeHost.new(4)
  closed = with Host = edit host {
    closed_after(free: 2, (_, _) => {})
  }

  expect closed.free.size == 2
  for deed in take closed.free { host.release(deed) }
  expect host.lent.is_empty()
}

shared type CountingHost { inner: FakeHost, releases: Int = 0 }

CountingHost is Host {
  fn allocate(edit self) -> Page? { @inner.allocate() }

  fn release(edit self, take deed: Deed) {
    @releases += 1
    @inner.release(deed)
  }
}

test "a user's host can build on the test host"
    with Host = CountingHost { inner: FakeHost.new(4) } {
  with_pool((edit pool, _) => {
    expect pool.set_target(5, just_release) == Resize { allocated: 4, missing: 1 }
    expect pool.set_target(1, just_release) == Resize { released: 3 }
  })

  expect Host.releases == 3 and Host.inner.lent.size == 1
}
