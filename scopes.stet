// Keeps each pool to one host. A function uses the providers from where it's written, so a handler
// could otherwise commit to a host that isn't its pool's. But a pool never leaves its scope, and
// the compiler holds all of a scope's later functions to one provider of each port.

import ./hugepool { Host }

// Does nothing when it runs, but only compiles if the caller's Host is the one around its scope.
// The branch is never taken, so that claims about the host's calls needn't allow for this one.
internal fn require_scopes_host() {
  if false {
    _unused: later fn() = () => { _ = Host.allocate() }
  }
}

// A value that holds this can't be used in another scope, or passed to a port.
internal type StaysInScope { never_set: (later fn())? = none }
  claim @never_set is none

internal fn StaysInScope.new() -> StaysInScope { StaysInScope {} }
