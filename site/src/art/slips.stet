// The player's pencil marks. Each is dark on a pale slip of paper, where the dragon's chalk and the
// treasures are bright on the bare stone.
import browser
import ../rules/grid { Spot }
import ../rules/marks { Marks }
import ../rules/slide { Thing }
import ./layout { corner_for, square_side }
import ./pen { Pen, at, outline }
import ./treasure { pencil_thing }

const slip = "M-44-44H44V44H-44Z"

// A slip can be under ten pixels wide, so its tint helps to tell it from the others.
table paper_for(thing: Thing) -> Str {
  :coin  => "#f3dd9b"
  :gem   => "#f5c6cb"
  :cup   => "#c3dcf3"
  :empty => "#dcd9d6"
}

pub fn draw_marks(pen: Pen, size: Size, spot: Spot, marks: Marks) {
  for thing in marks.things() {
    at(pen, corner_for(size, spot, thing), scale: 0.36 * square_side(size) / 100.0, () => {
      outline(pen, slip, paper_for(thing), paper_for(thing), 12.0)
      pencil_thing(pen, thing)
    })
  }
}
