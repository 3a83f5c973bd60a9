// The patches that are to go in the quilt, and the rules that the list gives for them.
import ./grid { Side }

pub data Patch { name: Text, width: Side, height: Side, color: Text, is_upright: Bool = false }

// None of `these` may share an edge with one of `those`. Both hold positions in the list of
// patches, and a patch may be in both.
pub data Apart { these: List<Size>, those: List<Size> }

// The patches at these two positions trade places once the layout has been found. `line` is the
// number of the line that asked for it.
pub data Swap { first: Size, second: Size, line: Int }

pub data Basket { patches: List<Patch>, apart: List<Apart> = [], swaps: List<Swap> = [] }

// Returns how many squares the patches cover.
pub fn Basket.area(self) -> Int { @patches.sum(patch => patch.width * patch.height) }

// Returns it with each patch's width as its height, and its height as its width.
pub fn Basket.transposed(self) -> Basket {
  patches = @patches.map(patch => Patch { ..patch, width: patch.height, height: patch.width })
  Basket { ..self, patches }
}

// Returns the largest number that divides every side of every patch.
pub fn Basket.common_factor(self) -> Side {
  var factor = @patches[0].width
  for patch in @patches { factor = factor.gcd(patch.width).gcd(patch.height) }
  factor
}

// Returns it as measured in squares that are `scale` times as long, which has to divide every side.
pub fn Basket.coarser(self, scale: Side) -> Basket {
  patches = @patches.map(patch => Patch {
    ..patch,
    width: patch.width / scale,
    height: patch.height / scale,
  })

  Basket { ..self, patches }
}

// The patches cover more squares than a quilt of this size has, or one of them is too large for it.
pub spec fn Basket.outgrows(self, width: Int, height: Int) -> Bool {
  @patches.sum(patch => patch.width * patch.height) > width * height
    or any patch in @patches { not patch.fits_in(width, height) }
}

pub spec fn Patch.fits_in(self, width: Int, height: Int) -> Bool {
  (@width <= width and @height <= height)
    or (not @is_upright and @height <= width and @width <= height)
}
