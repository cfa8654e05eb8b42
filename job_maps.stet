// Jobs that are kept by page, as those of waiting marks and of stalled pages are.

import ./hugepool { Page }
import ./marks { Job }

internal fn add_job(edit jobs: Map<Page, Job>, page: Page, take job: Job) {
  if jobs.put(page, job) is some(_other) { panic("a page can only have one mark") }
}

internal inline fn remove_job(edit jobs: Map<Page, Job>, page: Page) -> Job {
  jobs.swap_remove(page) else panic("the page has a job")
}

// Whether that very job, with its handler's id and its mark, is kept under this page.
internal spec fn has_job(jobs: Map<Page, Job>, page: Page, job: Job) -> Bool {
  jobs.has(page) and identical(jobs[page], job)
}
