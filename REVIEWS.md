# Reviews

## 2027-01-07, at 2624310
One small bug, in the test fake. None in the pool itself.

### Bug: a user's test can't give a closed pool's pages to `FakeHost` as README says
In a project that has added the package:

```stet
import local/hugepool { FakeHost, Host, Pool }
import runs

test "give back" {
  var host = FakeHost.new(4)
  closed = with Host = edit host {
    runs.keeping(() => {
      var pool = Pool.new()
      _ = pool.set_target(2, (edit _release) => {})
      pool.close()
    })
  }

  for deed in take closed.free { host.release(deed) }
  expect host.lent.is_empty()
}
```

- **Right answer:** it passes. README says to pass a closed pool's deeds to the `release` method of the host that lent them, "as the example does", and offers `FakeHost` for a user's tests. hugepool.tests does the same from inside the package.
- **What happened:** it doesn't compile: ``not-public: `host.release(deed)` isn't `pub` in its module``.
- It only affects tests. One that begins `with Host = FakeHost.new(4)` can call `Host.release(deed)` instead, though README says that only a pool can.

### For the owner to decide
README.md or NOTES.md names each of these, so they aren't counted as bugs. Each was tried.

1. **Giving up may not get rid of a broken handler while urgent marks wait** (the open question in NOTES.md). Shrink a full pool of 3 urgently to 1, with a handler that fails early. Free a page, and give up on it. The ticket says that it becomes free. Instead the same handler runs again for it, and it's surplus with 1 retry due. Repeating README's two lines until no retry is due undoes the whole shrink, a page at a time. With one page freed and a million marks, that took a million rounds (2 s) and put the target back from 0 to 1,000,000.
2. **A resent free can put two guests on one page once a pool is replaced.** A takes page 7 and frees it, and the pool is emptied and closed. A new pool gets page 7, and B takes it. A's free, sent to the new pool, is accepted, and C is then given page 7 while B has it. Two pools' first leases of a page can be equal, so this needs little bad luck.
3. **Nothing ties a deed to the host that lent its page.** A handler that commits inside its own `with Host = …` sends the page to that host. The pool counts it as released, and the lender never gets it. A handler can also lend its page's number to a pool of its own, close that, and pass the deed to the real host's method. The host then gets the page twice. Neither is an easy slip.
4. **Giving up one page per call is quadratic** in the handlers that failed late, as the ticket allows: 0.5 s for 10,000, 1.9 s for 20,000 and 6.7 s for 40,000. At that rate a million would take over an hour.

### What was tried
All from a separate project that imports the package.
- README's example prints what it says, and can be released.
- 1.8 million random calls, on pools of up to 14 pages, agreed with a new model written for this review. They mixed both kinds of shrink, raises, a host that runs out and lends pages again, resent frees, hurrying, retries, and giving up on repeated and unknown pages. Handlers committed never, once or twice, and failed early or late.
- A million pages took 1 to 4 s in each of these: page numbers that are huge, negative or multiples of 2 MiB to 8 TiB; a target that wobbles after most urgent marks have gone; a pool that was large and is now small; a shrink and a hurry for each page; and other calls beside 500,000 retries due.
- Three million shrinks, whose handlers captured text, ran in 13 MB or less.
- A deadline that passes among 5,000 waiting handlers, a handler with a pool of its own, and one that panics inside `tasks.isolated` all left the counts right.
- Forging a lease by `Json` or `Bytes`, or a deed by `Bytes`, copying a deed by a list, a `Frozen` or a shared type, and dropping or overwriting a pool are all refused.

### What's called proved
README said that it's proved that `free`, `hurry`, `retry` and `give_up` run no handlers but those that it lists. The claims only count calls of `Job.run`. In a scratch copy, a `give_up` that ran each late-failing handler as it dropped it passed `stet prove`, though 11 tests failed. A pool that ran each successful handler a second time passed `stet prove` too. The committed code does neither, and README now says that this is only tested. The same slip in `set_target` or `close` is refused.
