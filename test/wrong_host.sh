#!/bin/sh
# Checks that a program which could send a page to a host that didn't lend it doesn't compile.
set -eu
. test/support/refused.sh

mkdir -p tmp
trap 'rm -f tmp/wrong_host.stet' EXIT
status=0

# This doesn't use tests/helpers.stet, whose pools call the host as they're set up. That call could
# get a program refused, and so hide that the one it's about no longer is.
prelude='import hugepool { Deed, Handler, HandlerError, Host, Page, Pool, Release }
import runs

shared type Node { lent: Int = 0 }

Node is Host {
  fn allocate(edit self) -> Page? { @lent += 1; Page(@lent) }
  fn release(edit self, take _deed: Deed) { @lent -= 1 }
}

fn just_release(edit release: Release) { release.commit() }

fn release_a_page(edit pool: Pool, on_freed: Handler) {
  _ = pool.set_target(1, on_freed)
  lease = pool.acquire() else panic("a page is free")
  _ = pool.set_target(0, on_freed)
  _ = pool.free(lease) catch _ { panic("first free") }
}

fn with_pool(use: scope fn(edit Pool)) {
  runs.keeping(() => {
    var pool = Pool.new()
    use(edit pool)
    _ = pool.close()
  })
}'

run() {
  printf '%s\n%s\n' "$prelude" "$1" > tmp/wrong_host.stet
  stet run tmp/wrong_host.stet 2>&1
}

# Takes a name, the error that's expected, and the program.
refuses() {
  expect_error "$2" "$1" run "$3" || status=1
}

# Takes a name, and a program with a block that's headed SECOND_HOST. It has to be refused if that
# provides another host, and to run if it doesn't.
needs_one_host() {
  refuses "$1" provider-conflict "$(echo "$2" | sed 's/SECOND_HOST/with Host = Node {}/')"
  if ! report=$(run "$(echo "$2" | sed 's/SECOND_HOST/if true/')"); then
    echo "With one host, $1 should run, but got: $report"
    status=1
  fi
}

needs_one_host "a Handler value" '
fn main() {
  with Host = Node {} {
    runs.keeping(() => {
      on_freed: Handler = (edit release) => release.commit()
      var first = Pool.new(), second = Pool.new()
      _ = first.set_target(1, on_freed)
      _ = first.acquire()
      SECOND_HOST { release_a_page(edit second, on_freed) }
      _ = first.close()
      _ = second.close()
    })
  }
}'

needs_one_host "a handler that's passed into a scope" '
fn run_node(on_freed: concurrent fn(edit Release) fails HandlerError) {
  SECOND_HOST { with_pool((edit pool) => release_a_page(edit pool, on_freed)) }
}

fn main() { with Host = Node {} { run_node(just_release) } }'

needs_one_host "a function that makes the handler" '
fn run_node(make: scope fn() -> Handler) {
  SECOND_HOST { with_pool((edit pool) => release_a_page(edit pool, make())) }
}

fn main() { with Host = Node {} { run_node(() => just_release) } }'

needs_one_host "a closure that's lent the pool" '
fn run_node(operate: fn(edit Pool)) {
  SECOND_HOST {
    with_pool((edit pool) => {
      _ = pool.set_target(1, (edit _release) => {})
      operate(edit pool)
    })
  }
}

fn main() {
  with Host = Node {} { run_node((edit pool) => release_a_page(edit pool, just_release)) }
}'

needs_one_host "a handler with a host of its own" '
fn on_freed(edit release: Release) { SECOND_HOST { release.commit() } }

fn main() { with Host = Node {} { with_pool((edit pool) => release_a_page(edit pool, on_freed)) } }'

# These are all of the calls that may take a page from a host, or give one back.
for call in 'set_target(1, (edit _release) => {})' 'free(lease) catch _ { panic("first free") }' \
  'hurry()' 'retry()' 'give_up([lease.page])'; do
  needs_one_host "$call" "
fn main() {
  with Host = Node {} {
    with_pool((edit pool) => {
      _ = pool.set_target(1, just_release)
      if pool.acquire() is some(lease) {
        SECOND_HOST { _ = pool.$call }
        Console.print(\"{lease.page}\")
      }
    })
  }
}"
done

# Outside its pool's scope, a release could be committed under any host.
refuses "a handler that commits in a scope of its own" function-stored '
fn on_freed(edit release: Release) { runs.keeping(() => release.commit()) }

fn run_node(handler: concurrent fn(edit Release) fails HandlerError) {
  with Host = Node {} { with_pool((edit pool) => release_a_page(edit pool, handler)) }
}

fn main() { with Host = Node {} { run_node(on_freed) } }'

refuses "a provider that commits" function-stored '
port Finisher { finish(edit release: Release) }
type Committer {}

Committer is Finisher {
  fn finish(self, edit release: Release) { release.commit() }
}

fn on_freed(edit release: Release) { Finisher.finish(edit release) }

fn main() {
  with Host = Node {}, Finisher = Committer {} {
    with Host = Node {} { with_pool((edit pool) => release_a_page(edit pool, on_freed)) }
  }
}'

exit $status
