pub fn exactly(length: Int) -> Bounds { Bounds { low: length, high: length } }
