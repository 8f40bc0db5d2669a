// Sound records for logs that are written out by hand, and the rows that they make.

import ./logs { Row }

// These two are a minute apart, in January 2027.
pub const record_a = "@29980800 T-0215,P101325;W00340\n"
pub const record_b = "@29980801 T+0500,P101324;W01200\n"

// This one is in July 2027.
pub const record_c = "@30240000 T+3177,P098761;W01289\n"

pub const row_a: Row = [29_980_800, -215, 101_325, 340]
pub const row_b: Row = [29_980_801, 500, 101_324, 1200]
pub const row_c: Row = [30_240_000, 3177, 98_761, 1289]

// An hour whose second temperature is well formed, but unbelievable.
pub const glitched_log = concat([
  "@00000060 T+0210,P101325;W00340\n",
  "@00000061 T+8500,P101326;W00350\n",
  "@00000062 T+0215,P101327;W00360\n",
])
