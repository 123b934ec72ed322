// Coins, gems and cups, as they are and as they're sketched. Each differs from the others in shape
// as well as in color, and is drawn in a box 100 units wide.
import browser
import ../rules/slide { Thing }
import ./layout { Point }
import ./pen { Pen, at, circle, fill, outline, oval, shade, stroke }

pub const ink = "#3d2817"

const coin = "M-39 0a39 39 0 1 0 78 0a39 39 0 1 0-78 0Z"
const coin_star = "M0-19L5.5-7 18.5-5.5 9 3.5 11.5 16.5 0 10-11.5 16.5-9 3.5-18.5-5.5-5.5-7Z"
const gem = "M-24-34H24L44-10 0 42-44-10Z"
const gem_facets = "M-44-10H44M-24-34L-17-10 0-34 17-10 24-34M-17-10L0 42 17-10"

const cup =
  "M-31-37H31C31-9 21 5 6 10V24C8 31 22 31 25 42H-25C-22 31-8 31-6 24V10C-21 5-31-9-31-37Z"

const cup_band = "M-29-20Q0-11 29-20"

const top_left = Point { x: -36.0, y: -36.0 }
const bottom_right = Point { x: 36.0, y: 36.0 }

// An empty square gets a chalk cross, to tell it from one that's undecided.
pub fn draw_thing(pen: Pen, thing: Thing, center: Point, side: F64) {
  at(pen, center, scale: side / 100.0, () => match thing {
    :empty => stroke(pen, "M-15-15L15 15M15-15L-15 15", "#b9b0d0", 6.0)
    :coin => draw_coin(pen)
    :gem => draw_gem(pen)
    :cup => draw_cup(pen)
  })
}

fn draw_coin(pen: Pen) {
  outline(pen, circle(1.0, 4.0, 39.0), "#9a5c0c", "#4a2a05", 3.0)
  shade(pen, coin, top_left, bottom_right, ["#fff2a8", "#f7c331", "#d98e14"])
  stroke(pen, circle(0.0, 0.0, 29.0), "#bd7a10", 3.0)
  outline(pen, coin_star, "#ffe27a", "#bd7a10", 2.5)
  stroke(pen, "M-32-11A34 34 0 0 1-11-32", "#fffbe6", 3.5)
}

fn draw_gem(pen: Pen) {
  outline(pen, gem, "#e0284f", "#4d0a1e", 5.0)
  fill(pen, "M-24-34L-17-10H-44ZM0-34L17-10H-17Z", "#ff8fa3")
  fill(pen, "M-24-34H0L-17-10ZM0-34H24L17-10Z", "#ff5c7a")
  fill(pen, "M-17-10H17L0 42Z", "#f43b5f")
  fill(pen, "M17-10H44L0 42Z", "#a5123a")
  stroke(pen, gem_facets, "rgb(255 220 228 / 0.5)", 1.2)
  fill(pen, "M-22-35Q-21-25-11-24Q-21-23-22-13Q-23-23-33-24Q-23-25-22-35Z", "white")
}

fn draw_cup(pen: Pen) {
  stroke(pen, cup, "#14243f", 5.0)
  shade(pen, cup, Point { x: -31.0, y: 0.0 }, Point { x: 31.0, y: 0.0 }, [
    "#7fb0e0", "#eaf6ff", "#8fc0ec", "#4673b0",
  ])
  outline(pen, oval(0.0, -37.0, 30.0, 6.5), "#2c4a7c", "#dcefff", 2.5)
  stroke(pen, cup_band, "#3f6cab", 3.0)
  outline(pen, oval(0.0, 16.0, 9.0, 4.0), "#cfe7fb", "#3f6cab", 1.5)
  outline(pen, circle(0.0, -15.0, 5.5), "#1f6fe0", "#eaf6ff", 1.5)
}

// Ink and a wash of color. A place that's known to be empty gets a dot.
pub fn sketch_thing(pen: Pen, thing: Thing, center: Point, side: F64, turn: F64) {
  at(pen, center, scale: side / 100.0, turn: turn, () => match thing {
    :empty => fill(pen, circle(0.0, 0.0, 5.0), "#a5875a")
    :coin => ink_in(pen, coin, coin_star, "#eeb52b")
    :gem => ink_in(pen, gem, gem_facets, "#e2596c")
    :cup => ink_in(pen, cup, cup_band, "#78aede")
  })
}

fn ink_in(pen: Pen, shape: Str, detail: Str, wash: Str) {
  outline(pen, shape, wash, ink, 5.0)
  stroke(pen, detail, ink, 2.5)
}

const graphite = "#2a2633"

// A bare shape, with no detail to be lost when it's tiny. It's drawn round the pen's origin.
pub fn pencil_thing(pen: Pen, thing: Thing) {
  at(pen, Point { x: 0.0, y: 0.0 }, scale: 0.85, () => match thing {
    :empty => stroke(pen, "M-27-27L27 27M27-27L-27 27", graphite, 16.0)
    :coin => stroke(pen, circle(0.0, 0.0, 32.0), graphite, 16.0)
    :gem => fill(pen, gem, graphite)
    :cup => outline(pen, cup, graphite, graphite, 4.0)
  })
}
