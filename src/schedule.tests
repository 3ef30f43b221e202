// Shows a pass's tiles a row at a time, with # for each that's due.
fn Schedule.shown(self) -> Text {
  var text = ""
  for row in 0..@rows {
    if row > 0 { text.add(" ") }
    for column in 0..@columns {
      text.add(if @is_due(column, row) { "#" } else { "." })
    }
  }

  text
}

test "a change keeps its tile and those around it due for two more passes" {
  var schedule = Schedule(4, 4), passes = List<Text>()
  while not schedule.is_finished() {
    passes.push(schedule.shown())
    if schedule.pass == 1 { schedule.note_change(1, 2) }
    if schedule.pass == 3 { schedule.note_change(3, 0) }
    schedule.end_pass()
  }

  expect passes == [
    "#### #### #### ####",
    "#### #### #### ####",
    ".... ###. ###. ###.",
    ".... ###. ###. ###.",
    "..## ..## .... ....",
    "..## ..## .... ....",
  ]
}
