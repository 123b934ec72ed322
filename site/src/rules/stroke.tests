import ./notation { notes_of, unmarked }

fn drag_along_top_row(text: Str, chosen: Thing, from: Size, to: Size) -> Notes {
  var work = unmarked(notes_of("{text} ____ ____ ____"))
  var stroke = Stroke(work.notes, Spot { row: 0, column: from }, chosen)
  stroke.extend_to(edit work, Spot { row: 0, column: to })
  work.notes
}

expect drag_along_top_row("g___", :coin, 0, 0) == notes_of("o___ ____ ____ ____")
expect drag_along_top_row("_g__", :empty, 0, 3) == notes_of(".g.. ____ ____ ____")
expect drag_along_top_row("oog.", :coin, 1, 0) == notes_of("__g. ____ ____ ____")
expect drag_along_top_row("ogo.", :coin, 0, 3) == notes_of("_g_. ____ ____ ____")

test "a drag that jumps goes diagonally and then straight, and going back over it changes nothing" {
  var work = unmarked(notes_of("____ ____ ____ ____"))
  var stroke = Stroke(work.notes, Spot { row: 3, column: 0 }, :gem)
  stroke.extend_to(edit work, Spot { row: 0, column: 1 })
  expect work.notes == notes_of("_g__ _g__ _g__ g___")
  stroke.extend_to(edit work, Spot { row: 2, column: 1 })
  expect work.notes == notes_of("_g__ _g__ _g__ g___")
}
