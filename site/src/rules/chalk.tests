import ./notation { line_of, work_of }

test "keeping chalk marks a bare square, narrows a marked one, and leaves the rest alone" {
  chalk = Chalk { row: 1, offers: [".u", ".o", "u", "g"].map(line_of) }
  notes = "____ __u_ ____ ____"
  var work = work_of(notes, marks: "A1:g B2:og C2:gu D2:o")
  chalk.keep(edit work)
  expect work == work_of(notes, marks: "A1:g A2:u. B2:o C2:gu")
}
