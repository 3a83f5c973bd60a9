pub const thorough = Goal { effort: Int.max_value() }

pub fn size_of(packing: Packing) -> (Int, Int) {
  (packing.pattern.quilt.width(), packing.pattern.quilt.height())
}
