// What a run of searches looks for. It knows nothing of frames but what the aim says.
import ./aim { Aim, unframed }
import ./bounds { Bounds }
import ./rect { Rect }

pub data Target {
  width: Bounds = Bounds {},
  height: Bounds = Bounds {},
  max_work: Int,
  aim: Aim = unframed,
  to_beat: List<Rect> = [],  // Where the patches lie, if there's a layout already.
}

pub fn Target.transposed(self) -> Target {
  Target {
    width: @height,
    height: @width,
    max_work: @max_work,
    aim: @aim.transposed(),
    to_beat: @to_beat.map(spot => spot.transposed()),
  }
}
