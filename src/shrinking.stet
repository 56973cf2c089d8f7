// What shrinking a schedule and shrinking a sample have in common.

// How many more candidates may be run.
pub type Tries { left: Size, pub readonly have_run_out: Bool = false }

pub fn Tries.new(left: Size) -> Tries { Tries { left } }

// Returns false if none is left. They've only run out once one more was wanted.
pub fn Tries.spend(edit self) -> Bool {
  if @left == 0 {
    @have_run_out = true
    return false
  }

  @left -= 1
  true
}

// Proposes which items of a list to drop: halves, then quarters and so on, and then single items
// until none can go (delta debugging). Each pass works backward, so that the items that remain are
// the earliest ones that will do.
pub type Halving {
  width: Size,
  unvisited: Size = 0,  // how many items this pass has yet to propose
  size_before_pass: Size? = none,
}

pub fn Halving.new(size: Size) -> Halving { Halving { width: size } }

// Returns the start and end of the next group. `size` is how many items the list has by now.
pub fn Halving.next_group(edit self, size: Size) -> (Size, Size)? {
  if @unvisited == 0 {
    if size == 0 or (@width == 1 and @size_before_pass == size) { return none }
    @width = min(@width, size).ceil_div(2)
    @unvisited = size
    @size_before_pass = size
  }

  end = @unvisited
  @unvisited = max(end - @width, 0)
  (@unvisited, end)
}
