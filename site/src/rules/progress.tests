import ./notation { notes_of, unmarked, work_of }

test "saved rows of the wrong shape still give notes of the cave's size" {
  attempt = Attempt { rows: [[some(:gem), none, some(:empty)], [some(:cup)]] }
  expect attempt.notes(2) == notes_of("g_ u_")
  expect attempt.notes(3) == notes_of("g_. u__ ___")
}

test "saved marks of the wrong shape still give marks of the cave's size" {
  (gem, cup) = (Marks { gem: true }, Marks { cup: true })
  attempt = Attempt { marks: [[no_marks, gem, no_marks, cup], [cup]] }
  expect attempt.work(:nook) == work_of("___ ___ ___", marks: "B1:g A2:u")
}

fn restore(edit progress: Progress, stage: Stage) -> Bool {
  from = progress.attempt(stage.cave).work(stage.cave)
  to = unmarked(Grid.filled_by(stage.cave.size, spot => some(stage.puzzle.hoard.at(spot))))
  progress.play(stage, :change_floor(from, to))
}

test "a change for a hoard that's been left behind is dropped" {
  var progress = Progress()
  first = Stage(:den, 1)
  expect restore(edit progress, first) and progress.play(first, :go_on)
  expect not progress.play(first, each(Move.take_hint(on: Attempt {}.work(:den)), :go_on))
    and not restore(edit progress, first)
  expect progress.attempt(:den) == Attempt { number: 2 }
}

test "the count takes in every cave, and a current hoard only once it's restored" {
  var progress = Progress()
  expect progress.restored_count() == 0
  for number in 1..=3 {
    stage = Stage(:nook, number)
    expect restore(edit progress, stage) and progress.play(stage, :go_on)
  }

  hall = Stage(:hall, 1)
  expect restore(edit progress, hall) and progress.play(hall, :go_on)
  expect progress.restored_count() == 4
  expect restore(edit progress, Stage(:hall, 2)) and progress.restored_count() == 5
}

test "a save that calls a bare floor restored can still be played, and can't be skipped" {
  var progress = json.decode<Progress>(`{"attempts": [["nook", {"is_restored": true}]]}`)
  expect not progress.play(Stage(:nook, 1), :go_on) and restore(edit progress, Stage(:nook, 1))
}
