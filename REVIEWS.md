# Reviews

## 2027-01-07, at 5678665
No new bug. The `FakeHost` bug in the review below is still there, and its four gaps still stand, since no code has changed.

That bug goes a little further. README says that a host which builds on another has to hold it in a field and call its methods. With `FakeHost`, neither `@inner.allocate()` nor `@inner.release(deed)` compiles. A user's own host gets the same `not-public` once it's moved out of the example's file, but there the error gives the cure, which is `pub fn release`.

### For the owner to decide
README.md or NOTES.md names both, so they aren't counted as bugs. Both were tried.

1. **A handler that's shared by two hosts' pools can release a page that a guest is using.** A program might have a host and a pool for each NUMA node. A handler's `commit` goes to the host that surrounds the place where the handler was written, even though every call of its pool is under the right one:

   ```stet
   import local/hugepool { FakeHost, Handler, Host, Page, Pool }
   import runs

   test "two hosts" with Host = FakeHost.new(1) {
     runs.keeping(() => {
       on_freed: Handler = (edit release) => release.commit()
       var first = Pool.new(), second = Pool.new()
       _ = first.set_target(1, on_freed)
       guest = first.acquire() else panic("a page is free")

       var other = FakeHost.new(1)
       with Host = edit other {
         _ = second.set_target(1, on_freed)
         lease = second.acquire() else panic("a page is free")
         _ = second.set_target(0, on_freed)
         freed = second.free(lease) catch _ { panic("first free") }
         expect freed == :released
       }

       // These pass, and say what happens rather than what should.
       expect other.lent.has(Page(1)) and second.total_released == 1
       expect not Host.lent.has(guest.page) and first.counts().busy == 1
       _ = first.close()
       _ = second.close()
     })
   }
   ```

   The first host takes back its page 1 while a guest has it, and the second never gets its own. Nothing warns. This is gap 3 below, but an easier slip: the handler has no `with` of its own, and the compiler refuses one that's written under the inner `with`. Pages go to the right host if each host has its own `runs.keeping`, or if the handler leaves the commit to the pool. README gives neither way, and only mentions a second host under "Where the proofs stop".
2. **Lowering the target can take more memory, after a raise that fell short.** Set the target to 10 when the host has 6 pages: 4 are missing. The host then gets 4 back from elsewhere. An operator who needs memory lowers the 10 to 8, urgently, and the pool allocates 2 more pages. Only the earlier `missing`, or `target()`, shows that the target was 6.

### What was tried
All from a separate project that imports the package, and all right unless it's listed above.
- Every series of 6 calls on a full pool of 3, from 24 kinds of call (191 million series). After each call, no guest had lost or shared a page, the host had got just the pages counted, every earlier free was refused, and as many handlers had run as the answer implied.
- Three pools in separate tasks that competed for one host's 3 pages, with handlers that wait and fail on either side of the commit, and a deadline on one owner (468,863 simulated runs).
- An owner that's stopped in the middle of a handler under `runs.scope`, a pool inside `tasks.isolated`, a list of pools under `tasks.each`, and handlers that wrap other handlers.
- Five repeating loads, including a separate shrink for each page, at 45 pool sizes from 31 to 262,145, around where a table might grow. None averaged over 1.4 µs a round. A user's test with 262,144 pages took 1.4 s.
- About 40 more misuses don't compile. They include dropping a pool by a pattern, `break`, `try`, a failure or a container's method, altering a deed or a lease by a pattern or `swap`, passing `Host.release` as a function, and using a pool with no scope or in a second one.
- `stet prove deps` proves all 271 claims without the saved proofs, in 3 minutes. A user's own claim that the counts add up is proved too.

## 2027-01-07, at 2624310
One small bug, in the test fake. None in the pool itself.

### Bug: a user's test can't give a closed pool's pages to `FakeHost` as README says
In a project that has added the package:

```stet
import local/hugepool { FakeHost, Host, Pool }
import runs

test "give back" {
  var host = FakeHost.new(4)
  closed = with Host = edit host {
    runs.keeping(() => {
      var pool = Pool.new()
      _ = pool.set_target(2, (edit _release) => {})
      pool.close()
    })
  }

  for deed in take closed.free { host.release(deed) }
  expect host.lent.is_empty()
}
```

- **Right answer:** it passes. README says to pass a closed pool's deeds to the `release` method of the host that lent them, "as the example does", and offers `FakeHost` for a user's tests. hugepool.tests does the same from inside the package.
- **What happened:** it doesn't compile: ``not-public: `host.release(deed)` isn't `pub` in its module``.
- It only affects tests. One that begins `with Host = FakeHost.new(4)` can call `Host.release(deed)` instead, though README says that only a pool can.

### For the owner to decide
README.md or NOTES.md names each of these, so they aren't counted as bugs. Each was tried.

1. **Giving up may not get rid of a broken handler while urgent marks wait** (the open question in NOTES.md). Shrink a full pool of 3 urgently to 1, with a handler that fails early. Free a page, and give up on it. The ticket says that it becomes free. Instead the same handler runs again for it, and it's surplus with 1 retry due. Repeating README's two lines until no retry is due undoes the whole shrink, a page at a time. With one page freed and a million marks, that took a million rounds (2 s) and put the target back from 0 to 1,000,000.
2. **A resent free can put two guests on one page once a pool is replaced.** A takes page 7 and frees it, and the pool is emptied and closed. A new pool gets page 7, and B takes it. A's free, sent to the new pool, is accepted, and C is then given page 7 while B has it. Two pools' first leases of a page can be equal, so this needs little bad luck.
3. **Nothing ties a deed to the host that lent its page.** A handler that commits inside its own `with Host = …` sends the page to that host. The pool counts it as released, and the lender never gets it. A handler can also lend its page's number to a pool of its own, close that, and pass the deed to the real host's method. The host then gets the page twice. Neither is an easy slip.
4. **Giving up one page per call is quadratic** in the handlers that failed late, as the ticket allows: 0.5 s for 10,000, 1.9 s for 20,000 and 6.7 s for 40,000. At that rate a million would take over an hour.

### What was tried
All from a separate project that imports the package.
- README's example prints what it says, and can be released.
- 1.8 million random calls, on pools of up to 14 pages, agreed with a new model written for this review. They mixed both kinds of shrink, raises, a host that runs out and lends pages again, resent frees, hurrying, retries, and giving up on repeated and unknown pages. Handlers committed never, once or twice, and failed early or late.
- A million pages took 1 to 4 s in each of these: page numbers that are huge, negative or multiples of 2 MiB to 8 TiB; a target that wobbles after most urgent marks have gone; a pool that was large and is now small; a shrink and a hurry for each page; and other calls beside 500,000 retries due.
- Three million shrinks, whose handlers captured text, ran in 13 MB or less.
- A deadline that passes among 5,000 waiting handlers, a handler with a pool of its own, and one that panics inside `tasks.isolated` all left the counts right.
- Forging a lease by `Json` or `Bytes`, or a deed by `Bytes`, copying a deed by a list, a `Frozen` or a shared type, and dropping or overwriting a pool are all refused.

### What's called proved
README said that it's proved that `free`, `hurry`, `retry` and `give_up` run no handlers but those that it lists. The claims only count calls of `Job.run`. In a scratch copy, a `give_up` that ran each late-failing handler as it dropped it passed `stet prove`, though 11 tests failed. A pool that ran each successful handler a second time passed `stet prove` too. The committed code does neither, and README now says that this is only tested. The same slip in `set_target` or `close` is refused.
