// Surplus marks, and the handlers that are stored with them. Only this module can end a mark, and
// it does so in one of two ways: by releasing the page, or by withdrawing the mark.

pub module

import ./hugepool { Failed, Handler, Host, Page }

// The right to release one page. Releasing uses it up, so that can't happen twice.
unique type Mark { page: Page } must finish

fn Mark.commit(take self) {
  Mark { page } = take self
  Host.release(page)
}

fn Mark.withdraw(take self) { Mark { page: _ } = take self }

// What a handler is given to release its page with.
pub unique type Release { pub readonly page: Page, mark: Mark? }
  claim if @mark is some(mark) { mark.page == @page }

// Gives the page back to the host, unless this run of the handler or an earlier one did so.
pub fn Release.commit(edit self) uses Host {
  claim @is_committed()
  claim Host.release.calls.size == if (old self).is_committed() { 0 } else { 1 }
  claim before Host.release(page) { page == old @page }

  if @mark.take() is some(mark) { mark.commit() }
}

pub fn Release.is_committed(self) -> Bool { @mark is none }

// A surplus page's handler, with the release that it has to make.
internal type Job { release: Release, handler: Handler }

internal fn Job.new(page: Page, take handler: Handler) -> Job {
  Job { release: Release { page, mark: Mark { page } }, handler }
}

// Runs the handler, and returns none if it succeeded. In that case the page has been released, here
// if not by the handler.
internal fn Job.run(edit self) -> Failed? {
  claim if result is some(failed) { failed.is_released == @has_released() } else { @has_released() }

  @handler(edit @release) catch error {
    return Failed { page: @page(), is_released: @has_released(), error }
  }

  @release.commit()
  none
}

internal fn Job.page(self) -> Page { @release.page }

internal fn Job.has_released(self) -> Bool { @release.is_committed() }

// Drops the handler without running it, and withdraws the mark if the page hasn't been released.
internal fn Job.discard(take self) {
  Job { release: Release { mark, .. }, .. } = take self
  if take mark is some(unused) { unused.withdraw() }
}
