#!/bin/sh
# Checks that a program which could send a page to a host that didn't lend it doesn't compile. Some
# of these are only refused by a build, and not by `stet check`.
set -eu

mkdir -p tmp
trap 'rm -f tmp/wrong_host.stet' EXIT
status=0

prelude='import hugepool { Deed, Handler, HandlerError, Host, Page, Pool, Release }
import runs

shared type Node { lent: Int = 0 }

Node is Host {
  fn allocate(edit self) -> Page? { @lent += 1; Page(@lent) }
  fn release(edit self, take _deed: Deed) { @lent -= 1 }
}

fn just_release(edit release: Release) { release.commit() }

fn release_a_page(edit pool: Pool, on_freed: Handler) {
  _ = pool.set_target(1, on_freed)
  lease = pool.acquire() else panic("a page is free")
  _ = pool.set_target(0, on_freed)
  _ = pool.free(lease) catch _ { panic("first free") }
}'

run() {
  printf '%s\n%s\n' "$prelude" "$1" > tmp/wrong_host.stet
  stet run tmp/wrong_host.stet 2>&1
}

# Takes a name, the error that's expected, and the program.
refuses() {
  if report=$(run "$3"); then
    echo "This was accepted: $1"
    status=1
  elif ! echo "$report" | grep -q "error: $2:"; then
    echo "Expected $2 for $1, but got: $report"
    status=1
  fi
}

refuses "two hosts in one scope" provider-conflict '
fn main() {
  with Host = Node {} {
    runs.keeping(() => {
      on_freed: Handler = (edit release) => release.commit()
      var first = Pool.new(), second = Pool.new()
      _ = first.set_target(1, on_freed)
      _ = first.acquire()
      with Host = Node {} { release_a_page(edit second, on_freed) }
      _ = first.close()
      _ = second.close()
    })
  }
}'

exit $status
