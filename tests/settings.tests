// Settings for the tests that call the sifting directly.

import ../sifting/sift { Settings }

// These are the defaults of `Options`.
pub const usual = Settings { tolerance: 0.02, max_sifts: 1000 }
