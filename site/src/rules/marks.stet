// Pencil marks, which say what the player thinks that a square could hold.
import ./slide { Thing }

pub data Marks { coin: Bool = false, gem: Bool = false, cup: Bool = false, empty: Bool = false }

pub const no_marks = Marks {}

pub fn Marks.has(self, thing: Thing) -> Bool {
  match thing {
    :coin => @coin
    :gem => @gem
    :cup => @cup
    :empty => @empty
  }
}

pub fn marks_where(is_marked: fn(Thing) -> Bool) -> Marks {
  Marks {
    coin: is_marked(:coin),
    gem: is_marked(:gem),
    cup: is_marked(:cup),
    empty: is_marked(:empty),
  }
}

// In the order that they're read out.
pub fn Marks.things(self) -> List<Thing> {
  [Thing.coin, :gem, :cup, :empty].filter(thing => @has(thing))
}
