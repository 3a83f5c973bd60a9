// The lengths that patches and quilts can have.

pub const max_side = 4096

// The length of a side of a patch or a quilt, in grid squares.
pub type Side = Int where 1 <= it <= max_side

pub fn parse_side(digits: Str) -> Side? { Side.of(try digits.parse_digits(10)) }
