// The marks that are waiting, which are those whose pages guests still have.

import ./handlers { HandlerId }
import ./hugepool { Page }
import ./marks { Job }

internal type Waiting { internal readonly ordinary: Map<Page, Job> }
  claim every page, job in @ordinary { job.can_release(page) }

internal fn Waiting.new() -> Waiting { Waiting { ordinary: Map() } }

internal fn Waiting.size(self) -> Int { @ordinary.size }

internal fn Waiting.has(self, page: Page) -> Bool { @ordinary.has(page) }

internal fn Waiting.pages(self) -> List<Page> { @ordinary.keys() }

internal fn Waiting.add(edit self, page: Page, take job: Job) {
  proved require job.can_release(page)

  add_job(edit @ordinary, page, job)
}

internal fn Waiting.remove(edit self, page: Page) -> Job {
  @ordinary.swap_remove(page) else panic("the page has a waiting mark")
}

internal fn Waiting.next_to_withdraw(self) -> Page { @ordinary.key_at(@ordinary.size - 1) }

internal fn Waiting.drop_empty(take self) {
  Waiting { ordinary } = take self
  ordinary.drop_empty()
}

internal fn add_job(edit jobs: Map<Page, Job>, page: Page, take job: Job) {
  if jobs.put(page, job) is some(_other) { panic("a page can only have one mark") }
}

// Whether that very job, with its handler's id and its mark, is kept under this page.
internal spec fn holds(jobs: Map<Page, Job>, page: Page, job: Job) -> Bool {
  jobs.has(page) and identical(jobs[page], job)
}

// Each of these marks was waiting then, on the same page and with the same handler.
internal spec fn Waiting.is_part_of(self, earlier: Waiting) -> Bool {
  every page, job in @ordinary { holds(earlier.ordinary, page, job) }
}

// The number of these marks that have this handler.
internal spec fn Waiting.jobs_with(self, id: HandlerId) -> Int {
  @ordinary.count((_, job) => job.handler_id == id)
}
