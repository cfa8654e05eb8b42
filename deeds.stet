// Deeds, which are the only way to give a page to the host.

pub module

import ./hugepool { Page }

// Says that a page has left its pool, and belongs to whoever holds this. Only a pool can make one,
// and giving it to the host uses it up.
pub unique type Deed { pub readonly page: Page }

internal fn Deed.new(page: Page) -> Deed { Deed { page } }
