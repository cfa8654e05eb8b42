#!/bin/sh
# The proofs rest on marks that can't be dropped, copied or forged, and on leases that can't be
# forged or altered. This checks that the compiler refuses a user's program that tries, and for the
# right reason.
set -eu

mkdir -p tmp
trap 'rm -f tmp/misuse.stet' EXIT

refuses() {
  printf 'import hugepool { Host, Lease, Page, Pool, Release }\n%s\n' "$2" > tmp/misuse.stet
  if report=$(stet check tmp/misuse.stet 2>&1); then
    echo "This was accepted: $2"
    exit 1
  fi

  case $report in
    *"error: $1:"*) ;;
    *) echo "Expected $1, but got: $report"; exit 1 ;;
  esac
}

refuses not-finished 'pub fn drop() { _ = Pool.new().counts() }'
refuses use-after-move 'pub fn close_twice(take pool: Pool) { _ = pool.close(); _ = pool.close() }'
refuses unmet-trait 'pub fn twin(edit release: Release) -> Release { copy release }'
refuses move-borrowed 'pub fn keep(edit release: Release) -> Release { take release }'
refuses private-field 'pub fn forge(page: Page) -> Release { Release { page, mark: none } }'
refuses private-field 'pub fn redirect(edit release: Release) { release.page = Page(1) }'
refuses type-mismatch 'pub fn on_freed(edit release: Release) { Host.release(release.page) }'

refuses type-mismatch 'pub fn by_number(edit pool: Pool) { _ = pool.free(Page(1)) }'
refuses private-field 'pub fn forge(page: Page) -> Lease { Lease { page, serial: 0 } }'
refuses not-listed 'import ../leases { Leases }
pub fn forge(page: Page) -> Lease { var own = Leases.new(); own.give(page) }'
refuses private-field 'pub fn redirect(edit lease: Lease) { lease.page = Page(1) }'
refuses private-field 'pub fn redirect(lease: Lease) -> Lease { Lease { ..lease, page: Page(1) } }'
