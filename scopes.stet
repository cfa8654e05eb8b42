// Keeps a page from going to a host that didn't lend it, by making such a program fail to compile.
//
// A function uses the providers from where it's written, so a handler could otherwise commit to a
// host that isn't its pool's. This file borrows two of the compiler's rules for later functions:
//
// 1. All of a scope's later functions must have the same provider of each port.
// 2. A value whose type holds a later function can't leave its scope, or be passed to a port.
//
// A Pool holds handlers, so the second rule already keeps it in one scope. Nothing here has any
// effect at run time, and no claim would notice if it went. Only test/wrong_host.sh would.

import ./hugepool { Host }

// Only compiles if the caller's Host is the one around its scope, by the first rule. The compiler
// counts this later function though it's never made. The branch is never taken, so that claims
// about the host's calls needn't allow for this one.
//
// Every public call that can reach the host has to lead here, and two callers are enough for that.
// `Pool.allocate_page` covers `set_target`, including its shrinks, since the compiler goes by all
// that a call might do. `Mark.commit` covers the handlers that commit and the calls that run them.
internal fn insist_on_scope_host() {
  if false {
    _unused: later fn() = () => { _ = Host.allocate() }
  }
}

// A field of this type puts its owner under the second rule, which goes by types and not by values.
// A Release needs that, or a handler could carry it to another scope and commit to that one's host.
// The Box keeps this to one word. An empty array would do too, but makes a Release slower to store.
internal type StaysInScope { never_set: Box<later fn()>? = none }
  claim @never_set is none

internal fn StaysInScope.new() -> StaysInScope { StaysInScope {} }
