// The length in which the shop buys its bars, in millimeters.
pub const stock_length = 6_000

// What the saw's blade takes at each cut.
pub const kerf = 3
