// A swatch of plain overs and unders, and the names of its parts.

pub const max_size = 24

// The number of threads one way.
pub type ThreadCount = Int where 1 <= it <= max_size

pub data SwatchSize { warps: ThreadCount, wefts: ThreadCount }

pub fn square(side: ThreadCount) -> SwatchSize {
  claim result.warps == side and result.wefts == side

  SwatchSize { warps: side, wefts: side }
}

pub fn SwatchSize.longer_side(self) -> ThreadCount { max(@warps, @wefts) }

// A column counted from the left, or a row counted from the top.
pub type Position = Int where 0 <= it < max_size

// A warp runs down a column, and a weft runs along a row.
pub type Thread = warp(Position) | weft(Position)

pub data Crossing { column: Position, row: Position }

pub type Weave { pub readonly size: SwatchSize, warp_on_top: Set<Crossing> }

pub fn Weave.new(size: SwatchSize, is_warp_on_top: fn(Crossing) -> Bool) -> Weave {
  claim result.size == size
  claim every crossing: Crossing {
    if result.has_crossing(crossing) { result.is_warp_on_top(crossing) == is_warp_on_top(crossing) }
  }

  blank = Weave { size, warp_on_top: Set() }
  Weave { size, warp_on_top: Set.of(blank.crossings().filter(is_warp_on_top)) }
}

pub spec fn Weave.has_thread(self, thread: Thread) -> Bool {
  match thread {
    :warp(column) => column < @size.warps
    :weft(row) => row < @size.wefts
  }
}

pub spec fn Weave.has_crossing(self, crossing: Crossing) -> Bool {
  crossing.column < @size.warps and crossing.row < @size.wefts
}

pub spec fn Thread.passes_through(self, crossing: Crossing) -> Bool {
  self == :warp(crossing.column) or self == :weft(crossing.row)
}

// Returns the warps from left to right, and then the wefts from top to bottom.
pub fn Weave.threads(self) -> List<Thread> {
  claim every thread: Thread { result.has(thread) == @has_thread(thread) }

  var threads = List<Thread>()
  for column in 0..@size.warps { threads.push(:warp(column)) }
  for row in 0..@size.wefts { threads.push(:weft(row)) }
  threads
}

// Returns the crossings in the order of their names: A1, A2, and so on.
pub fn Weave.crossings(self) -> List<Crossing> {
  claim every crossing: Crossing { result.has(crossing) == @has_crossing(crossing) }
  claim result.all_distinct(crossing => crossing)

  var crossings = List<Crossing>()
  for column in 0..@size.warps {
    for row in 0..@size.wefts {
      invariant every done: Crossing {
        crossings.has(done)
          == ((done.column < column and done.row < @size.wefts)
            or (done.column == column and done.row < row))
      }

      crossings.push(Crossing { column, row })
    }
  }

  crossings
}

pub fn Weave.is_warp_on_top(self, crossing: Crossing) -> Bool { @warp_on_top.has(crossing) }

// Every rule is stated in terms of this and `bottom`, so a slip here would change the rules too.
pub fn Weave.top(self, crossing: Crossing) -> Thread {
  claim result.passes_through(crossing)
  claim (result is :warp(_)) == @is_warp_on_top(crossing)

  if @is_warp_on_top(crossing) { :warp(crossing.column) } else { :weft(crossing.row) }
}

pub fn Weave.bottom(self, crossing: Crossing) -> Thread {
  claim result.passes_through(crossing) and result != @top(crossing)

  if @is_warp_on_top(crossing) { :weft(crossing.row) } else { :warp(crossing.column) }
}

// Returns this weave with over and under swapped at one crossing.
pub fn Weave.flipped(self, crossing: Crossing) -> Weave {
  claim result.size == @size
  claim every other: Crossing {
    (result.is_warp_on_top(other) != @is_warp_on_top(other)) == (other == crossing)
  }

  var warp_on_top = copy @warp_on_top
  if not warp_on_top.swap_remove(crossing) { warp_on_top.add(crossing) }
  Weave { size: @size, warp_on_top }
}

// Returns this weave with over and under swapped at every crossing, as if seen from below.
pub fn Weave.turned_over(self) -> Weave {
  claim result.size == @size
  claim every crossing: Crossing {
    if @has_crossing(crossing) {
      result.top(crossing) == @bottom(crossing) and result.bottom(crossing) == @top(crossing)
    }
  }

  Weave.new(@size, crossing => not @is_warp_on_top(crossing))
}

// Warps are lettered from A, and wefts are numbered from 1.
pub fn Thread.label(self) -> Text {
  match self {
    :warp(column) => "{Char(u8('A' + column))}"
    :weft(row) => "{row + 1}"
  }
}

pub fn Crossing.label(self) -> Text { Thread.warp(@column).label() + Thread.weft(@row).label() }

// Returns how many threads this one crosses.
pub fn Weave.length_of(self, thread: Thread) -> ThreadCount {
  if thread is :warp(_) { @size.wefts } else { @size.warps }
}

// Follows a thread from its start, and says at each crossing whether it goes over.
pub fn Weave.overs(self, thread: Thread) -> List<Bool> {
  claim result.size == @length_of(thread)
  claim every crossing: Crossing {
    if @has_crossing(crossing) and thread.passes_through(crossing) {
      result[if thread is :warp(_) { crossing.row } else { crossing.column }]
        == (@top(crossing) == thread)
    }
  }

  List.filled_by(@length_of(thread), at => @top(thread.crossing_at(at)) == thread)
}

// Returns where this thread meets the one at `position` in the other direction.
pub fn Thread.crossing_at(self, position: Position) -> Crossing {
  match self {
    :warp(column) => Crossing { column, row: position }
    :weft(row) => Crossing { column: position, row }
  }
}
