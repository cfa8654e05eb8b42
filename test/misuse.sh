#!/bin/sh
# The proofs rest on marks that can't be dropped, on marks and deeds that can't be copied, and on
# marks, deeds and leases that can't be forged or altered. This checks that the compiler refuses a
# user's program that tries, and for the right reason.
set -eu
. test/support/refused.sh

mkdir -p tmp
trap 'rm -f tmp/misuse.stet' EXIT

refuses() {
  printf 'import hugepool { Deed, Host, Lease, Page, Pool, Release }\n%s\n' "$2" > tmp/misuse.stet
  expect_error "$1" "$2" stet check tmp/misuse.stet
}

refuses not-finished 'pub fn drop() { _ = Pool.new().counts() }'
refuses use-after-move 'pub fn close_twice(take pool: Pool) { _ = pool.close(); _ = pool.close() }'
refuses unmet-trait 'pub fn twin(edit release: Release) -> Release { copy release }'
refuses move-borrowed 'pub fn keep(edit release: Release) -> Release { take release }'
refuses private-field 'pub fn forge(page: Page) -> Release { Release { page, mark: none } }'
refuses private-field 'pub fn redirect(edit release: Release) { release.page = Page(1) }'

# A handler has its page's number, but no deed.
refuses type-mismatch 'pub fn on_freed(edit release: Release) { Host.release(release.page) }'
refuses type-mismatch 'type Memory {}
Memory is Host {
  fn allocate(self) -> Page? { none }
  fn release(self, take _deed: Deed) {}
}
pub fn on_freed(edit release: Release) { Memory {}.release(release.page) }'
refuses private-field 'pub fn forge(page: Page) -> Deed { Deed { page } }'
refuses not-public 'pub fn forge(page: Page) -> Deed { Deed.new(page) }'
refuses private-field 'pub fn redirect(edit deed: Deed) { deed.page = Page(1) }'
refuses unmet-trait 'pub fn twin(deed: Deed) -> Deed { copy deed }'

# A host is given a real deed, and could try to pass it on twice.
refuses use-after-move 'pub type Echo {}
Echo is Host {
  fn allocate(self) -> Page? { none }
  fn release(self, take deed: Deed) { Host.release(deed); Host.release(deed) }
}'

# A handler could lend its page to a pool of its own, by a host that passes that pool's deed on.
for passes_on in 'fn release(self, take deed: Deed) { Host.release(deed) }' 'forward release'; do
  refuses not-public "pub type Relender { page: Page }
Relender is Host {
  fn allocate(self) -> Page? { @page }
  $passes_on
}"
done

refuses type-mismatch 'pub fn by_number(edit pool: Pool) { _ = pool.free(Page(1)) }'
refuses private-field 'import tasks
pub fn forge(page: Page) -> Lease { Lease { page, pool_id: tasks.Notify.new(), serial: 0 } }'
refuses not-listed 'import ../leases { Leases }
pub fn forge(page: Page) -> Lease { var own = Leases.new(); own.give(page) }'
refuses private-field 'pub fn redirect(edit lease: Lease) { lease.page = Page(1) }'
refuses private-field 'pub fn redirect(lease: Lease) -> Lease { Lease { ..lease, page: Page(1) } }'
