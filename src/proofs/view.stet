// How a window stands for a part of the board.
part of board

// A window that's centered on this square.
spec data View { layout: Layout, center: Int }

spec fn Board.view(self, center: Int) -> View { View { layout: @layout(), center } }

spec fn View.x(self, place: Int) -> Int {
  @layout.column(@center) + place % places.side - places.reach
}

spec fn View.y(self, place: Int) -> Int {
  @layout.row(@center) + place / places.side - places.reach
}

// For each place, whether it has a square of the quilt.
spec fn View.live(self) -> [Bool] {
  opaque

  claim result.size == 160
  claim every place in 0..160 {
    result[place] == (place < 121 and @layout.has_place(@x(place), @y(place)))
  }

  range_list(0, 160).map(place => place < 121 and @layout.has_place(@x(place), @y(place)))
}
