# hugepool
A Stet package for a pool of huge pages that an operator can shrink while guests are using it.

Lowering the target gives free pages back to the host at once. Busy pages are marked as surplus, and each gets a handler of yours, which releases it when its guest frees it. A handler may log, wait, notify a balancer, and fail and be retried. Raising the target withdraws marks before it allocates any more pages.

## Using it
Add it to your project with `stet add PATH local/hugepool`, where PATH is this folder.

```stet
import runs
import local/hugepool { HandlerError, Host, Page, Pool, Release }

// A real host would map and unmap memory here.
shared type Memory { allocated: Int = 0 }

Memory is Host {
  fn allocate(edit self) -> Page? {
    @allocated += 1
    Page(@allocated)
  }

  fn release(self, page: Page) { Console.print("page {page} went back to the host") }
}

// This fails on its first run, after it has released the page.
fn on_freed(edit release: Release) {
  is_retry = release.is_committed()
  release.commit()  // On a retry, this does nothing.
  if not is_retry { fail HandlerError { reason: "the balancer is down" } }
}

fn main() {
  with Host = Memory {} {
    runs.keeping(() => {
      var pool = Pool.new()
      _ = pool.set_target(2, on_freed)
      page = pool.acquire() else panic("the pool has two pages")
      _ = pool.set_target(0, on_freed)  // One page goes back now, and the busy one is marked.

      freed = pool.free(page) catch _ { panic("the guest had that page") }
      if freed is :failed(failed) { Console.print("{failed.error}") }
      Console.print("{pool.retry().size} handlers failed again")
      _ = pool.close()
    })
  }
}
```
This prints:

    page 1 went back to the host
    page 2 went back to the host
    the balancer is down
    0 handlers failed again

demo/main.stet is a longer program, with a balancer and a withdrawn mark.

| Call | What it does |
|-|-|
| `Pool.new()` | Makes an empty pool. |
| `set_target(target, handler)` | Shrinks or grows the pool, and stores `handler` for each page that it marks. It returns how many pages were `released`, `marked`, `withdrawn` and `allocated`, and how many were `missing` because the host ran out. |
| `acquire()` | Gives a free page to a guest, or returns none. |
| `free(page)` | Takes a page back, and runs its handler if it's surplus. It returns `:kept`, `:released`, or `:failed` if the handler did. It fails with `NotInUse` if no guest has the page. |
| `retry()` | Runs each failed handler once more, and returns those that failed again. You choose when to call it, and `retries_due()` says how many are waiting. |
| `counts()`, `target()`, `surplus_pages()`, `total_reduction`, `total_released` | Say how the pool stands. |
| `close()` | Withdraws the remaining marks, and hands you the pool's pages. A program that could drop a pool without closing it doesn't compile. |

- **Release a page with `release.commit()`,** and never by calling `Host.release` yourself. The page stays surplus until then, so put anything that has to succeed first, such as wiping it, before the commit. If a handler succeeds without committing, the pool commits for it.
- **A retry runs the whole handler again.** Only the commit is sure to happen once, so the rest should be safe to repeat. `release.is_committed()` says whether an earlier run got that far.
- **Keep the pool inside `runs.keeping` or `runs.scope`,** and provide `Host` and your handlers' ports outside it, from shared types.
- **One task owns a pool.** `free` and `retry` wait for their handlers, so give a handler's waits a time limit. Other tasks can send the owner messages, as in tests/faults.tests.
- **For your own tests,** `FakeHost.new(capacity)` provides `Host`.

A call takes constant time, on average, for each page that it handles.

## What's proved
- Free, busy and surplus pages add up to the pool's size, and no page is in two of those states.
- The pool's count of released pages, plus those that are still surplus, never exceeds the sum of the reductions that were asked for.
- Changing the target releases only free pages, and marks busy ones only for the rest of the reduction. It takes no page from a guest, and runs no handler.
- Raising the target allocates a page only when no mark is left, and falls short only if the host has run out.
- `commit` gives its page to the host if that release hasn't been committed yet, and otherwise releases nothing.
- A busy page has no mark, so once a page's mark is withdrawn, freeing it runs no handler and leaves it in the pool.
- `acquire` never returns a page that a guest has.

The compiler also checks that no mark is copied or dropped, so each ends as one release or is withdrawn. The exception is a panic, as in a handler, which loses the pool along with its marks.

## What's only tested
The proofs don't see inside your handlers. So these are tested, against a plain model, and by simulating guests and an operator that race while a balancer fails:
- A retried handler gets the same release as before, so that its page is released once over all of its runs.
- The pages that handlers release are the ones that the pool counts as released.
- Each page runs the handler that it was marked with, and `retry` runs each failed handler once, unless its mark was withdrawn.

That the host never allocates a page which the pool already has is checked on every allocation, and the pool panics if it does.
