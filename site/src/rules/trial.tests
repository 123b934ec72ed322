import ./notation { floor_of, puzzle_of }

fn trial_of(text: Str, wall: Wall) -> Trial {
  Trial { sketches: puzzle_of("..g .ou u.o").sketches, floor: floor_of(text), wall }
}

test "a trial names the lines and the places that disagree" {
  trial = trial_of("g.. .uo u..", :left)
  expect trial.wrong_lines() == [1, 2]
  expect trial.clashes(1) == [0, 1] and trial.clashes(2) == [1]
  expect trial_of("u.g ..u .oo", :door).wrong_lines().is_empty()
}

test "only the changed line loses its verdict" {
  trial = trial_of("g.. .uo u..", :left)
  expect [0, 1, 2].map(row => trial.verdict(floor_of("g.. .ou u.."), row))
    == [some(true), none, some(false)]
}
