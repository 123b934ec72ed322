// All that the player has done to one floor. This is what's saved, and what Undo brings back.
import ./grid { Grid, Spot }
import ./marks { Marks, no_marks }
import ./notes { Notes, blank_notes }
import ./slide { Thing }

// The marks are kept apart from the notes, which are all that a win, a tilt or the solver is given.
pub type Work { pub readonly notes: Notes, pub readonly marks: Grid<Marks> }
  claim @marks.size() == @notes.size()

pub fn Work.new(take notes: Notes, take marks: Grid<Marks>) -> Work {
  proved require marks.size() == notes.size()

  Work { notes, marks }
}

pub fn blank_work(size: Size) -> Work {
  Work(blank_notes(size), Grid.filled_by(size, _ => no_marks))
}

pub fn Work.size(self) -> Size { @notes.size() }

pub fn Work.set_note(edit self, spot: Spot, note: Thing?) { @notes.set(spot, note) }

pub fn Work.set_marks(edit self, spot: Spot, marks: Marks) { @marks.set(spot, marks) }

// A decided square keeps its marks, out of sight.
pub fn Work.shown_marks(self) -> Grid<Marks> {
  Grid.filled_by(@size(), spot => if @notes.at(spot) is none { @marks.at(spot) } else { no_marks })
}
