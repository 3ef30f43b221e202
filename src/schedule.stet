// Decides which tiles a pass has to look at, so that the work follows the ink that's still moving.
//
// Passes alternate between two rules. If neither rule removed anything in a tile or beside it, then
// neither will until something there changes. So a change keeps its tile and the eight around it
// due for the next two passes, and thinning is finished when no tile is due.

pub type Schedule {
  columns: Size,
  rows: Size,
  pass: Size = 0,
  due_until: List<Size>,  // for each tile, the last pass that has to look at it
  last_pass: Size = 1,    // the greatest of those
}

// At the start, every tile is due for one pass of each rule.
pub fn Schedule.new(columns: Size, rows: Size) -> Schedule {
  Schedule { columns, rows, due_until: List.filled(columns * rows, Size(1)) }
}

pub fn Schedule.is_finished(self) -> Bool { @pass > @last_pass }

// Whether this pass is the first of its round's two.
pub fn Schedule.is_first_pass(self) -> Bool { @pass % 2 == 0 }

pub fn Schedule.is_due(self, column: Size, row: Size) -> Bool {
  @pass <= @due_until[row * @columns + column]
}

pub fn Schedule.note_change(edit self, column: Size, row: Size) {
  @last_pass = @pass + 2
  for near_row in max(row - 1, 0)..min(row + 2, @rows) {
    for near_column in max(column - 1, 0)..min(column + 2, @columns) {
      @due_until[near_row * @columns + near_column] = @last_pass
    }
  }
}

pub fn Schedule.end_pass(edit self) { @pass += 1 }
