// Surplus marks, and the jobs that pair them with handlers. Only this module can end a mark, and
// it does so in one of two ways: by releasing the page, or by withdrawing the mark.

pub module

import ./handlers { HandlerId, Handlers }
import ./hugepool { Deed, Failed, Handler, HandlerError, Host, Page }
import ./scopes { StaysInScope, insist_on_scope_host }

// So a mark that's gone after a run of its handler was used to release its page.
claim never uses Mark.withdraw except [Job.withdraw]

// The right to release the page of the Release that holds it. Releasing uses it up, so that can't
// happen twice.
unique type Mark {} must finish

fn Mark.commit(take self, page: Page) {
  Mark {} = take self
  insist_on_scope_host()  // So no commit under another host compiles (scopes.stet).
  Host.release(Deed.new(page))
}

fn Mark.withdraw(take self) { Mark {} = take self }

// What a handler is given to release its page with.
pub unique type Release {
  pub readonly page: Page,
  mark: Mark?,

  // This is never read. It keeps a handler from taking its release to another host (scopes.stet).
  stays_in_scope: StaysInScope = StaysInScope.new(),
}
  // So no handler can point its release at another page, or get its mark back.
  claim every method {
    @page == old @page and (@mark is none or old @mark is not none)
  }

// Gives the page back to its pool's host, unless this run of the handler or an earlier one did so.
pub fn Release.commit(edit self) uses Host {
  claim @is_committed()
  claim Host.release.calls.size == if (old self).is_committed() { 0 } else { 1 }
  claim before Host.release(deed) { deed.page == old @page }

  if @mark.take() is some(mark) { mark.commit(@page) }
}

pub fn Release.is_committed(self) -> Bool { @mark is none }

// A surplus page's handler, with the release that each of its runs is given.
internal type Job { release: Release, internal readonly handler_id: HandlerId }

internal fn Job.new(page: Page, handler_id: HandlerId) -> Job {
  claim result.can_release(page) and result.handler_id == handler_id

  Job { release: Release { page, mark: Mark {} }, handler_id }
}

// Points an unused mark at another page. It's still the same mark, with the same handler.
internal fn Job.moved_to(take self, page: Page) -> Job {
  proved require not @is_spent()
  claim result.can_release(page) and result.handler_id == old @handler_id

  var job = take self
  job.release.page = page
  job
}

// Runs the handler, and returns none if it succeeded. In that case the page has been released, here
// if not by the handler.
internal fn Job.run(edit self, handlers: Handlers) -> Failed? {
  claim @page() == (old self).page() and @handler_id == old @handler_id
  claim never uses Host except [Release.commit, self]
  claim if (old self).is_spent() or result is none { @is_spent() }
  claim if result is none { Release.commit called }
  claim if result is some(failed) { failed.page == @page() and failed.is_released == @is_spent() }

  // The handler runs once, and its failure is neither hidden nor made up.
  claim call_handler.calls.size == 1
  claim if result is some(failed) {
    call_handler failed failed.error
  } else {
    call_handler returned _
  }

  failure = @release.call_and_check(handlers.get(@handler_id))
  if failure is none { @release.commit() }
  failure.map(error => Failed { page: @page(), is_released: @has_released(), error })
}

// Returns the handler's error, if it fails. A handler can only change its release by committing it,
// but a proof can't see inside one, so that's checked here.
fn Release.call_and_check(edit self, handler: Handler) -> HandlerError? {
  page = @page
  was_committed = @is_committed()
  var failure: HandlerError? = none
  call_handler(handler, edit self) catch error { failure = error }
  if @page != page or (was_committed and not @is_committed()) {
    panic("a handler replaced its release")
  }

  failure
}

// This is a function so that claims can name the call.
fn call_handler(handler: Handler, edit release: Release) { handler(edit release) }

internal fn Job.page(self) -> Page {
  claim @is_spent() or @can_release(result)

  @release.page
}

internal fn Job.has_released(self) -> Bool { @release.is_committed() }

// Withdraws the mark, and ends the job without running its handler.
internal fn Job.withdraw(take self, edit handlers: Handlers) {
  proved require not @is_spent()

  Job { release: Release { mark, .. }, handler_id } = take self
  handlers.end_job(handler_id)
  if take mark is some(unused) { unused.withdraw() }
}

// Ends the job of a page that has been released.
internal fn Job.finish(take self, edit handlers: Handlers) {
  proved require @is_spent()

  Job { release: Release { mark, .. }, handler_id } = take self
  handlers.end_job(handler_id)

  // The `require` rules this out, but the check that no mark is dropped doesn't look at proofs.
  if take mark is some(_unused) { panic("a finished job has no mark") }
}

// Whether this job holds an unused mark for that page.
internal spec fn Job.can_release(self, page: Page) -> Bool {
  @release.mark is not none and @release.page == page
}

// Whether this job has used up its mark, and so can't release any page.
internal spec fn Job.is_spent(self) -> Bool { @release.mark is none }
