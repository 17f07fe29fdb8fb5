// The terms and lemmas for following a form through its lines and passes.
part of planner

// The head is known, and this row of a form is under its top pin.
pub spec fn Head.is_ready(self, link: Link, row: Int) -> Bool {
  @matches(link.state) and link.state.row == row and link.state.sheets.size > 0
}

// The sheet has the form's dots above row `end`, and nothing else.
spec fn is_struck_above(end: Int, sheet: Sheet, dots: Bitmap, offset: Int) -> Bool {
  every step: Int {
    every row: Int {
      times_struck(sheet, offset, step, row) == if row < end { wanted(dots, step, row) } else { 0 }
    }
  }
}

// Since `before`, the sheet has gained the strikes of these firings, and no others.
spec fn has_struck(link: Link, before: Link, firings: [Firing], direction: Direction) -> Bool {
  offset = before.profile.offset
  top = before.state.row else 0
  every step: Int {
    every row: Int {
      times_struck(link.sheet(), offset, step, row)
        == times_struck(before.sheet(), offset, step, row)
          + hits(firings, direction, offset, step, row - top)
    }
  }
}

proof fn hits_add_up(firings: [Firing], middle: Int, end: Int, direction: Direction, offset: Int) {
  require 0 <= middle <= end <= firings.size
  claim every step: Int {
    every pin: Int {
      hits(firings[..end], direction, offset, step, pin)
        == hits(firings[..middle], direction, offset, step, pin)
          + hits(firings[middle..end], direction, offset, step, pin)
    }
  }
}
