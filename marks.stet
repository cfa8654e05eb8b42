// Surplus marks, and the handlers that are stored with them. Only this module can end a mark, and
// it does so in one of two ways: by releasing the page, or by withdrawing the mark.

pub module

import ./hugepool { Handler, Host, Page }

// The right to release one page. Releasing uses it up, so that can't happen twice.
unique type Mark { page: Page } must finish

fn Mark.commit(take self) {
  Mark { page } = take self
  Host.release(page)
}

fn Mark.withdraw(take self) { Mark { page: _ } = take self }

// What a handler is given to release its page with.
pub unique type Release { pub readonly page: Page, mark: Mark? }

// Gives the page back to the host, unless that's been done already.
pub fn Release.commit(edit self) uses Host {
  if @mark.take() is some(mark) { mark.commit() }
}

pub fn Release.is_committed(self) -> Bool { @mark is none }

// A surplus page's handler, with the release that it has to make.
internal type Job { release: Release, handler: Handler }

internal fn Job.new(page: Page, take handler: Handler) -> Job {
  Job { release: Release { page, mark: Mark { page } }, handler }
}

// Runs the handler, and then releases the page if the handler didn't.
internal fn Job.run(take self) {
  var job = take self
  job.handler(edit job.release)
  job.release.commit()
  job.discard()
}

// Drops the handler without running it, and withdraws the mark if the page hasn't been released.
internal fn Job.discard(take self) {
  Job { release: Release { mark, .. }, .. } = take self
  if take mark is some(unused) { unused.withdraw() }
}
