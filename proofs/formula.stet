// Why the straying in rules/straying.stet is the one that README.md gives.

import ../rules/straying { straying }

// The formula for straying is README.md's, to within rounding.
pub proof fn straying_is_as_documented(width: F64, room: F64) {
  require 1e-10 <= width <= 1e29, 1.0 <= room <= 3e9

  spec x = width / room
  claim straying(width, room) >= 0.0
  claim (straying(width, room) - (x + 1.0 / x - 2.0)).abs() <= (x + 1.0 / x) * 1e-14
}
