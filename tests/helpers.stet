// The pools and handlers that the tests and the full-size scripts share. It isn't a .tests file,
// since a script can't import one.
import hugepool { Closed, HandlerError, Lease, Page, Pool, Release }
import runs

// Runs `check` on a pool with that many free and busy pages, and gives it the busy ones' leases.
pub fn with_pool(free: Size = 0, busy: Size = 0, check: scope fn(edit Pool, [Lease])) {
  _ = closed_after(free, busy, check)
}

// Does the same, and returns what the pool still had when it was closed.
pub fn closed_after(free: Size = 0, busy: Size = 0, check: scope fn(edit Pool, [Lease])) -> Closed {
  runs.keeping(() => {
    var pool = Pool.new()
    _ = pool.set_target(free + busy, just_release)
    leases = List.filled_by(busy, _ => pool.acquire() else panic("the host is too small"))
    check(edit pool, leases)
    pool.close()
  })
}

pub fn pages_of(leases: [Lease]) -> List<Page> { leases.map(lease => lease.page) }

// Each handler tells this when it starts a run. A test reads the calls, so it needs no provider.
pub port Witness {
  ran(name: Str, page: Page, was_committed: Bool)
}

pub fn note_run(name: Str, release: Release) {
  Witness.ran(name, release.page, release.is_committed())
}

pub const down = HandlerError { reason: "the balancer is down" }

pub fn just_release(edit release: Release) { release_as("success", edit release) }

// For a test that has to tell several shrinks' handlers apart.
pub fn release_as(name: Str, edit release: Release) {
  note_run(name, release)
  release.commit()
}

// This leaves its page stalled.
pub fn fail_before_release(edit release: Release) {
  note_run("stalled", release)
  fail down
}

// This is left unfinished.
pub fn fail_after_release(edit release: Release) {
  release_as("unfinished", edit release)
  fail down
}

pub port Balancer {
  is_up() -> Bool
}

// Fails while the balancer is down, either before it has released its page or after.
pub fn flaky(edit release: Release, commits_first: Bool) {
  note_run("flaky", release)
  if commits_first { release.commit() }
  if not Balancer.is_up() { fail down }
  release.commit()
}
