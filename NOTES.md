# Notes

## Open questions
None.

## What must always hold
1. The pages released never add up to more than the reduction that was asked for.
2. A handler that fails and is retried never releases its page twice.
3. Free, busy and surplus pages always add up to the pool's size.
4. A withdrawn mark's handler does nothing when the page is freed.
5. Raising the target withdraws the outstanding marks before it allocates any page.
6. No page is taken from a guest, or given to two guests at once.
7. No mark is forgotten. Each ends as a release or is withdrawn.
8. A free only ever takes back the page of the guest that holds that lease, and only once.
9. The host gets a page back at most once for each time that it lent it, whatever a handler does with what it's given.

## Other rules
- The target is the number of free and busy pages. If the host runs out during a raise, the target stays at what the pool got, so a later call with a larger number is a raise.
- The pool chooses which busy pages to mark, and promises no order.
- A mark stays on its page, even if an unmarked page is freed sooner. That page stays in the pool as a free one, and the shrink finishes only when the marked pages are freed.
- A raise first withdraws the marks of pages that were freed but whose handlers failed before releasing them. Those pages become free, and their handlers are neither retried nor told.
- A release can't be withdrawn. A handler that failed after its release is still retried after a raise.
- Free pages that go back at once have no handler.
- Closing a pool withdraws its marks, releases nothing, and hands the pages to the caller. It drops the handlers that are waiting for a retry, and lists the pages that those had already released.
- A panic in a handler is a bug in the user's program, and ends the pool. Its marks are lost, without being released or withdrawn.
- Giving one pool a second host is a bug in the user's program too, as is giving a closed pool's pages to a host that didn't lend them.
