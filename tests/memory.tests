// A pool shrinks when the host is short of memory, so its handlers mustn't take up much of that.
import hugepool { FakeHost, HandlerError, Host, Lease, Page, Pool, Release, Urgency }
import runs
import sim
import tasks
import ./helpers { with_pool }

const page_count = 2_000
const memory_limit = 16 << 20

with Host = FakeHost.new(page_count)

// Runs `check` on a pool whose pages are all busy, and stops it if it takes too much memory.
fn with_little_memory(busy: Size, check: scope concurrent fn(edit Pool, [Lease])) {
  tasks.isolated(limits: tasks.Limits { memory: memory_limit }, () => with_pool(busy: busy, check))
}

test "a handler can hold a table of every page's guest" {
  with_little_memory(busy: page_count, (edit pool, leases) => {
    guests = Map.of(leases, lease => (lease.page, Int(lease.page) % 16))
    _ = pool.set_target(0, (edit release) => {
      if not guests.has(release.page) { fail HandlerError { reason: "nobody had that page" } }
    })

    for lease in leases { expect pool.free(lease) == :released }
  })
}

test "the pool keeps nothing for a lease that has been freed" {
  with_little_memory(busy: 0, (edit pool, _) => {
    _ = pool.set_target(2, (edit _release) => {})

    // Keeping even a serial number for each would take twice the limit.
    for _ in 0..memory_limit / 4 {
      expect pool.free(pool.acquire() else panic("a page is free")) == :kept
    }
  })
}

// Far more than the pool needs for its own records in one call.
const notes_size = 1 << 20

// Says what each run of a handler does. If nothing provides it, the answers are generated.
port Script {
  next() -> Outcome
  set(outcome: Outcome)
}

data Outcome { commits: Bool, is_failure: Bool }

fn scripted(edit release: Release, notes: Str) {
  outcome = Script.next()
  if outcome.commits { release.commit() }
  if outcome.is_failure { fail HandlerError { reason: notes.first_bytes(1) } }
}

const max_pages = 20

type PageCount = Int where 0 <= it <= max_pages

type Step =
  | set_target(PageCount, Urgency)
  | acquire(PageCount)
  | free(PageCount)
  | retry
  | hurry
  | give_up

fn take_step(edit pool: Pool, edit lent: List<Lease>, step: Step, notes: Text) {
  match step {
    :set_target(target, urgency) =>
      _ = pool.set_target(target, (edit release) => { scripted(edit release, notes) }, urgency)
    :acquire(count) => for _ in 0..count {
      if pool.acquire() is some(lease) { lent.push(lease) }
    }
    :free(count) => for _ in 0..count {
      if lent.pop() is some(lease) {
        _ = pool.free(lease) catch e { panic("{e}") }
      }
    }
    :retry => _ = pool.retry()
    :hurry => _ = pool.hurry()
    :give_up => _ = pool.give_up(List.filled_by(max_pages, index => Page(index + 1)))
  }
}

const all_busy: List<Step> = [:set_target(max_pages, :ordinary), :acquire(max_pages)]

test "the pool copies a handler at most once, however many pages it's for" (steps: List<Step>) {
  notes = "x".repeat(notes_size)
  runs.keeping(() => {
    var pool = Pool.new(), lent = List<Lease>()
    for step in all_busy + steps {
      copies = sim.bytes_allocated(() => take_step(edit pool, edit lent, step, notes)) / notes_size

      // One copy is the caller's own, which it makes by writing the closure.
      expect copies <= if step is :set_target(_, _) { 2 } else { 0 }
    }

    expect sim.bytes_allocated(() => _ = pool.surplus_pages()) < notes_size
    _ = pool.close()
  })
}

shared type Repeating { outcome: Outcome }

Repeating is Script {
  fn next(self) -> Outcome { @outcome }

  fn set(edit self, outcome: Outcome) { @outcome = outcome }
}

const success = Outcome { commits: true, is_failure: false }
const two_marks: List<Step> = [:set_target(2, :ordinary), :acquire(2), :set_target(0, :ordinary)]

// Between them, these end marks and handlers in each way that a pool can while it's open.
const endings: List<List<Step>> = [
  [:set_target(2, :ordinary)],
  [:free(2), :retry],
  [:free(2), :set_target(2, :ordinary), :retry],
  [:hurry, :set_target(2, :ordinary)],
  [:hurry, :set_target(1, :ordinary), :free(2), :retry],
  [:set_target(1, :ordinary), :free(1), :hurry, :free(1), :retry],
  [:free(2), :give_up],
  [:hurry, :free(1), :give_up, :give_up, :free(1), :give_up],
]

test "a handler is dropped once none of its pages needs it"
    with Script = Repeating { outcome: success } {
  on_free = Outcome { commits: each(false, true), is_failure: each(false, true) }
  ending = endings[each(0..endings.size)]
  with_little_memory(busy: 0, (edit pool, _) => {
    notes = "x".repeat(notes_size)
    var lent = List<Lease>()
    for _ in 0..2 * memory_limit / notes_size {
      for step in two_marks + ending {
        Script.set(if step is :retry { success } else { on_free })
        take_step(edit pool, edit lent, step, notes)
      }

      expect pool.counts().surplus == 0 and pool.retries_due() == 0
    }
  })
}
