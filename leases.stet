// Leases, which say whose free a pool is being given.

pub module

import ./hugepool { Page }

// One guest's use of one page. It can be copied, stored and sent, but not made or altered.
pub type Lease { pub readonly page: Page }

Lease is Equal

internal fn Lease.new(page: Page) -> Lease { Lease { page } }
