// Finding room for labels. Each in turn takes the first of its places that's free, or is left out.

// In whole pixels, from the drawing's top left corner.
pub data Area { left: Int, top: Int, right: Int, bottom: Int }

spec fn Area.has_pixel(self, x: Int, y: Int) -> Bool { @left <= x < @right and @top <= y < @bottom }

fn are_apart(one: Area, other: Area) -> Bool {
  // `place` and its claims both call this, so only this claim would notice a mistake in it.
  claim if result {
    every x: Int {
      every y: Int { not (one.has_pixel(x, y) and other.has_pixel(x, y)) }
    }
  }

  one.right <= other.left
    or other.right <= one.left
    or one.bottom <= other.top
    or other.bottom <= one.top
}

fn Area.holds(self, inner: Area) -> Bool {
  claim if result {
    every x: Int {
      every y: Int { @has_pixel(x, y) or not inner.has_pixel(x, y) }
    }
  }

  @left <= inner.left and inner.right <= @right and @top <= inner.top and inner.bottom <= @bottom
}

pub type Board { frame: Area, dots: List<Area>, labels: List<Area> = [] }
  // No label is cut off, is under a dot, or covers another.
  claim every label in @labels {
    @frame.holds(label) and every dot in @dots { are_apart(dot, label) }
  }
  claim every i in 0..@labels.size {
    every j in 0..i { are_apart(@labels[j], @labels[i]) }
  }

pub fn Board.new(frame: Area, take dots: List<Area>) -> Board { Board { frame, dots } }

fn Board.is_free(self, area: Area) -> Bool {
  @frame.holds(area)
    and @dots.all(dot => are_apart(dot, area))
    and @labels.all(label => are_apart(label, area))
}

pub fn Board.place(edit self, choices: [Area]) -> Area? {
  // A label is left out only if there's no room for it, and never moves an earlier one.
  claim (result is none) == every area in choices { not (old self).is_free(area) }
  claim if result is some(area) {
    choices.has(area) and @labels == old @labels + [area]
  } else {
    @labels == old @labels
  }

  claim @frame == old @frame and @dots == old @dots

  area = try choices.first_where(choice => @is_free(choice))
  @labels.push(area)
  area
}

test "a label takes its first place that's in the frame and clear of the dots and earlier labels" {
  row = List.filled_by(5, i => Area { left: 10 * i - 10, top: 0, right: 10 * i, bottom: 10 })
  var board = Board(Area { left: 0, top: 0, right: 39, bottom: 10 }, [row[1]])
  expect board.place(row) == row[2]
  expect board.place(row) == row[3]
  expect board.place(row) is none
}
