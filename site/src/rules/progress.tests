import ./notation { notes_of }

test "saved rows of the wrong shape still give notes of the cave's size" {
  attempt = Attempt { rows: [[some(:gem), none, some(:empty)], [some(:cup)]] }
  expect attempt.notes(2) == notes_of("g_ u_")
  expect attempt.notes(3) == notes_of("g_. u__ ___")
}

test "a change for a hoard that's been left behind is dropped" {
  var progress = Progress {}
  progress.update(:den, 1, it => it = Attempt { number: 2 })
  progress.update(:den, 1, it => it.hints = 5)
  expect progress.attempt(:den) == Attempt { number: 2 }
}

test "the count takes in every cave, and a current hoard only once it's restored" {
  var progress = Progress {}
  expect progress.restored_count() == 0
  progress.update(:nook, 1, it => it = Attempt { number: 4 })
  progress.update(:hall, 1, it => it = Attempt { number: 2, is_restored: true })
  expect progress.restored_count() == 5
}
