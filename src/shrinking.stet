// What shrinking a schedule and shrinking a sample have in common.
import ./schedule { Step }

// What a failing case loses: its needless steps, and under --shrink-sample, then its lines too.
pub type Scope = steps | steps_and_lines

// The hang-up rule, which both shrinkers ask. A reader that leaves in the middle of the output
// races with the command, and a fault only shows if the command still has something to write. With
// fewer lines or pauses it could finish first by chance, so a case for a small sample keeps both.
// If only steps are shrunk, a pause may go, since the whole sample is usually long enough.
pub fn keeps_lines_and_pauses(scope: Scope, steps: [Step]) -> Bool {
  scope is :steps_and_lines and schedule.hang_up_at(steps) is some(at) and at > 0
}

// How many more candidates may be run.
pub type Tries { left: Size, pub readonly have_run_out: Bool = false }

pub fn Tries.new(left: Size) -> Tries { Tries { left } }

// Returns false if none is left. They've only run out once one more was wanted.
pub fn Tries.spend(edit self) -> Bool {
  if @left == 0 {
    @have_run_out = true
    return false
  }

  @left -= 1
  true
}

// Proposes which items of a list to drop: halves, then quarters and so on, and then single items
// until none can go (delta debugging). Each pass works backward, so that the items that remain are
// the earliest ones that will do.
pub type Halving {
  width: Size,
  unvisited: Size = 0,  // how many items this pass has yet to propose
  size_before_pass: Size? = none,
} where width >= 1

pub fn Halving.new(size: Size) -> Halving { Halving { width: max(size, 1) } }

// Returns the start and end of the next group. `size` is how many items the list has by now.
pub fn Halving.next_group(edit self, size: Size) -> (Size, Size)? {
  claim if result is some((start, end)) { start < end }

  if @unvisited == 0 {
    if size == 0 or (@width == 1 and @size_before_pass == size) { return none }
    @width = min(@width, size).ceil_div(2)
    @unvisited = size
    @size_before_pass = size
  }

  end = @unvisited
  @unvisited = max(end - @width, 0)
  (@unvisited, end)
}
