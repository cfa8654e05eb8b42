// A pool shrinks when the host is short of memory, so its handlers mustn't take up much of that.
import hugepool { FakeHost, HandlerError, Host, Page, Pool }
import runs
import tasks

const page_count = 2_000
const memory_limit = 16 << 20

with Host = FakeHost.new(page_count)

// Runs `check` on a pool whose pages are all busy, and stops it if it takes too much memory.
fn with_little_memory(busy: Size, check: scope concurrent fn(edit Pool, [Page])) {
  tasks.isolated(limits: tasks.Limits { memory: memory_limit }, () => runs.keeping(() => {
    var pool = Pool.new()
    _ = pool.set_target(busy, (edit _release) => {})
    pages = List.filled_by(busy, _ => pool.acquire() else panic("the host is too small"))
    check(edit pool, pages)
    _ = pool.close()
  }))
}

test "a handler can hold a table of every page's guest" {
  with_little_memory(busy: page_count, (edit pool, pages) => {
    guests = Map.of(pages, page => (page, Int(page) % 16))
    _ = pool.set_target(0, (edit release) => {
      if not guests.has(release.page) { fail HandlerError { reason: "nobody had that page" } }
    })

    for page in pages { expect pool.free(page) == :released }
  })
}
