// Values that many tests start from.
pub module

import ./measures { Limits }

pub const limits: Limits = Limits { rating: 500, capacity: 10, brick: 25, tolerance: 15 }
