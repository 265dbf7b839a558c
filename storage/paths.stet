// Which spots a range of indexes needs, for the proofs. Nothing here is compiled.

part of block_map

spec fn route_of(block_size: BlockSize, index: Size) -> Route {
  slot_bits = slot_bits_of(block_size)
  single = direct_count
  double = single + (1 << slot_bits)
  triple = double + (1 << (2 * slot_bits))
  if index < single {
    Route { root: index, height: 0, offset: 0, slot_bits }
  } else if index < double {
    Route { root: direct_count, height: 1, offset: index - single, slot_bits }
  } else if index < triple {
    Route { root: direct_count + 1, height: 2, offset: index - double, slot_bits }
  } else {
    Route { root: direct_count + 2, height: 3, offset: index - triple, slot_bits }
  }
}

spec fn Route.is_valid(self) -> Bool {
  @root < root_count
    and @height == Spot.root(@root).height()
    and @offset >> (@height * @slot_bits) == 0
}

// The spot of this height that a route passes through.
spec fn Route.spot(self, height: Int) -> Spot {
  decreases max_height - height
  claim result.top() == :root(@root)
  claim if 0 <= height <= @height {
    result.height() == Spot.root(@root).height() - (@height - height)
  }

  if 0 <= height < @height { :under(@spot(height + 1), @slot(height)) } else { :root(@root) }
}

spec fn Route.passes(self, spot: Spot) -> Bool {
  0 <= spot.height() <= @height and spot == @spot(spot.height())
}

// Whether the way to any of the indexes first..end passes through a spot.
spec fn is_on_the_way(block_size: BlockSize, first: Size, end: Size, spot: Spot) -> Bool {
  decreases end

  end > first
    and (route_of(block_size, end - 1).passes(spot)
      or is_on_the_way(block_size, first, end - 1, spot))
}

// The number of empty spots on the way to the indexes first..end, each counted once.
pub spec fn View.lacks(self, first: Size, end: Size) -> Int {
  decreases end

  if end <= first { 0 } else { @lacks(first, end - 1) + @first_lacks(first, end - 1, 0) }
}

// The number of empty spots, of this height or more, that are on the way to an index and to none
// before it in the range.
spec fn View.first_lacks(self, first: Size, index: Size, height: Int) -> Int {
  decreases max_height + 1 - height

  route = route_of(@device.block_size, index)
  if height > route.height { return 0 }
  spot = route.spot(height)
  is_new = @at(spot) == no_block and not is_on_the_way(@device.block_size, first, index, spot)
  @first_lacks(first, index, height + 1) + if is_new { 1 } else { 0 }
}

// The number of empty spots on a route, of this height or more.
spec fn View.gaps(self, route: Route, height: Int) -> Int {
  decreases max_height + 1 - height

  if height > route.height { return 0 }
  @gaps(route, height + 1) + if @at(route.spot(height)) == no_block { 1 } else { 0 }
}

// Whether a route's empty spots, down to this height, have been filled, and no others.
spec fn View.has_filled(self, before: View, route: Route, height: Int) -> Bool {
  @device.free_count == before.device.free_count - before.gaps(route, height) and every spot: Spot {
    (@at(spot) != no_block)
      == (before.at(spot) != no_block or (spot.height() >= height and route.passes(spot)))
  }
}

// Whether the spots that have blocks are those that had them, and those on the way to first..end.
spec fn View.has_filled_range(self, before: View, first: Size, end: Size) -> Bool {
  @device.block_size == before.device.block_size and every spot: Spot {
    (@at(spot) != no_block)
      == (before.at(spot) != no_block or is_on_the_way(@device.block_size, first, end, spot))
  }
}

// Once the earlier indexes are filled, the next one has just the gaps that were counted for it.
proof fn View.gaps_were_counted(self, before: View, first: Size, index: Size, height: Int) {
  require @has_filled_range(before, first, index)
  decreases max_height + 1 - height
  claim @gaps(route_of(@device.block_size, index), height)
    == before.first_lacks(first, index, height)

  if height <= max_height { @gaps_were_counted(before, first, index, height + 1) }
}

// An earlier index shares a block with this one exactly if this isn't the first index below it.
proof fn neighbors_share(block_size: BlockSize, first: Size, index: Size, height: Height) {
  spec route = route_of(block_size, index)

  require route.is_valid() and height <= route.height and first <= index

  claim is_on_the_way(block_size, first, index, route.spot(height))
    == (index != first and not route.starts_block(height))

  if route.starts_block(height) {
    none_shares(block_size, first, index, index, height)
  } else if index != first {
    previous = route_of(block_size, index - 1)
    route.shares_with_previous(height)
    route.meets(previous, height)
  }
}

proof fn none_shares(block_size: BlockSize, first: Size, end: Size, index: Size, height: Height) {
  spec route = route_of(block_size, index)

  require route.is_valid()
    and height <= route.height
    and end <= index
    and route.starts_block(height)
  decreases end

  claim not is_on_the_way(block_size, first, end, route.spot(height))

  if end > first {
    none_shares(block_size, first, end - 1, index, height)
    earlier = route_of(block_size, end - 1)
    if earlier.root == route.root {
      // An earlier index has a smaller offset, so it's below an earlier block.
      prove earlier.offset < route.offset
      route.meets(earlier, height)
    }
  }
}

proof fn Route.shares_with_previous(self, height: Height) {
  require not @starts_block(height)
  claim @offset > 0
    and (@offset - 1) >> (height * @slot_bits) == @offset >> (height * @slot_bits) by bits
}

// Two routes under one root pass through the same spot if their offsets agree above its height.
proof fn Route.meets(self, other: Route, height: Height) {
  require @is_valid()
    and other == Route { ..self, offset: other.offset }
    and other.offset <= @offset
    and height <= @height
  decreases max_height - height
  claim (@spot(height) == other.spot(height))
    == (@offset >> (height * @slot_bits) == other.offset >> (height * @slot_bits))

  if height < @height {
    @meets(other, height + 1)
    @digits_decide(other, height)
  }
}

proof fn Route.digits_decide(self, other: Route, height: Height) {
  require other.slot_bits == @slot_bits and height < max_height
  claim (@offset >> (height * @slot_bits) == other.offset >> (height * @slot_bits))
    == (@slot(height) == other.slot(height)
      and @offset >> ((height + 1) * @slot_bits)
        == other.offset >> ((height + 1) * @slot_bits)) by bits
}
