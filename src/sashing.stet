// Puts sashing between patches, with no slivers.
//
// The layout was found with each patch enlarged by the sashing along its right and bottom sides.
// Here each patch gets a cell of its own that's at least that large, and any spare room goes into
// the cells. So a patch needs just two pieces of filler, beside it and below it, and neither is
// narrower than the sashing.
part of sewing

// Enlarged patches that have been pushed together. A gap that was left above one or to its left
// could be a sliver.
type Group { width: Int, height: Int, content: Content }
type Content = patch(Size) | run(Direction, List<Group>)

fn Group.of(strip: Strip, spots: [Rect]) -> Group {
  if strip.patches is [only] {
    return Group { width: spots[only].width(), height: spots[only].height(), content: :patch(only) }
  }

  (direction, strips) = divide(strip, spots) else fail NoSeam {}
  var groups = List<Group>(), width = 0, height = 0
  for each_strip in strips {
    if each_strip.patches.is_empty() { continue }
    group = Group.of(each_strip, spots)
    if each_strip.patches.size == strip.patches.size { return group }
    (width, height) = match direction {
      :beside => (width + group.width, max(height, group.height))
      :below => (max(width, group.width), height + group.height)
    }

    groups.push(group)
  }

  Group { width, height, content: :run(direction, groups) }
}

// Lays a group at the top left of a region, fills the rest, and returns the finished part.
fn Planner.sash(edit self, group: Group, region: Rect, sashing: Offset) -> Part {
  bare = Rect.at(region.left, region.top, group.width - sashing, group.height - sashing)
  part = match group.content {
    :patch(number) => {
      @pieces[number] = bare
      Part.piece(number)
    }
    // A row of patches that are all as tall shares one strip below it, and likewise a column.
    :run(:beside, groups)
      if groups.all(one => one.content is :patch(_) and one.height == group.height) =>
        @sash_run(groups, :beside, Rect { ..region, bottom: bare.bottom }, sashing)
    :run(:below, groups)
      if groups.all(one => one.content is :patch(_) and one.width == group.width) =>
        @sash_run(groups, :below, Rect { ..region, right: bare.right }, sashing)
    :run(direction, groups) => @sash_run(groups, direction, region, sashing)
  }

  @surround(part, region)
}

// Each group gets as much of the region as it needs, and the last gets all that's left.
fn Planner.sash_run(
  edit self,
  groups: [Group],
  direction: Direction,
  region: Rect,
  sashing: Offset,
) -> Part {
  var rest = region, parts = List<Part>()
  for group in groups[..groups.size - 1] {
    var cell = copy rest
    match direction {
      :beside => (cell.right, rest.left) = (rest.left + group.width, rest.left + group.width)
      :below => (cell.bottom, rest.top) = (rest.top + group.height, rest.top + group.height)
    }

    parts.push(@sash(group, cell, sashing))
  }

  parts.push(@sash(groups[groups.size - 1], rest, sashing))
  @join_all(parts, direction)
}
