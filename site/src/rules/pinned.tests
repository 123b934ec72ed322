// Each cave's first hoard and its sketches, as they were first published. The page tests expect the
// same ones, so the browser has to make what the rules' tests do.
import ./caves { Cave }

pub data Pictures { hoard: Text, left: Text, door: Text }

pub fn first_pictures(cave: Cave) -> Pictures {
  match cave {
    :nook => Pictures { hoard: ".go o.g ..u", left: "go. og. u..", door: "o.. g.. o?u" }
    :den => Pictures {
      hoard: ".u.u gg.o ogg. g...",
      left: "u?.. g?o. ogg. g...",
      door: "?og. ugg. ?... uo..",
    }
    :vault => Pictures {
      hoard: "ug.u. uo..o u.g.u ..ugu g..oo",
      left: "??u## uo?.. ugu.. ugu.. go?..",
      door: "uuu## go... gu... ug?.. o??o.",
    }
    :hall => Pictures {
      hoard: "g.gu.. u.o... uuo.ou ...g.o ggugug .o.goo",
      left: "?gu... ?o.... ?uoo?# go#### gg?gu# ogoo..",
      door: "guu?.. u##### go?u.. ugg?.. o??... u?go..",
    }
    :abyss => Pictures {
      hoard: ".ouu... .g.goo. ..oggo. .og.ouu oo..og. .ou.uog gg.goug",
      left: "ou?.... gg??### o?##### ogo?u## ooo?... ?uuo?## gggo###",
      door: "og..... ?g??og. uogu... uggg### ogo???. ooug?u. ?gg....",
    }
  }
}
