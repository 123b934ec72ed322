// The dragon, who sits on her pile in the corner between the two sketches.
import browser
import ./dragon_head { Mood, draw_head, hide, horn, line_color }
import ./layout { Point }
import ./pen { Pen, at, circle, fill, glow, outline, oval, shade, stroke }
import ./pile { draw_pile, draw_winnings }

// The width of her corner, in the board's units.
pub const dragon_width = 410.0

// `gaze` is where her pupil is, from -1 to 1 each way. `winnings` counts the restored hoards.
pub data Dragon { mood: Mood, seconds: F64, gaze: Point, winnings: Int }

pub fn Dragon.draw(self, pen: Pen) {
  is_delighted = @mood == :delighted
  breath = (1.6 * @seconds).sin()
  flap = if is_delighted { 0.12 * (7.0 * @seconds).sin() } else { 0.025 * breath }
  wag = 0.07 * (@seconds * if @mood == :content { 1.1 } else { 4.0 }).sin()

  glow(
    pen,
    Point { x: 205.0, y: 235.0 },
    195.0,
    "255 180 70",
    if is_delighted { 0.45 } else { 0.22 },
  )
  at(
    pen,
    Point { x: 200.0, y: 250.0 },
    scale: 0.92,
    turn: 0.3 + flap,
    () => draw_wing(pen, "#1d6b55", "#7a2f66"),
  )
  draw_pile(pen)
  at(pen, Point { x: 128.0, y: 335.0 }, turn: wag, () => draw_tail(pen))
  draw_body(pen)
  at(pen, Point { x: 178.0, y: 262.0 }, turn: -flap, () => draw_wing(pen, hide, "#b8488c"))
  draw_legs(pen)
  nod = if is_delighted { -0.32 } else { 0.14 }
  at(pen, Point { x: 258.0, y: 142.0 + 2.0 * breath }, turn: nod + 0.015 * breath, () => {
    draw_head(pen, @mood, @seconds, @gaze)
  })

  draw_winnings(pen, @winnings)
}

// A wing is drawn from its shoulder, and the tail from its root.
fn draw_wing(pen: Pen, bone: Str, skin: Str) {
  web = "M4 0C2-60-14-120-42-164C-82-170-122-158-154-130C-128-122-118-100-128-68C-98-72-80-54-84-18C-58-32-34-20-26 12Z"
  outline(pen, web, skin, line_color, 4.0)
  fill(
    pen,
    "M-42-164C-80-144-110-110-128-68C-98-72-80-54-84-18C-82-70-66-124-42-164Z",
    "rgb(255 255 255 / 0.1)",
  )
  stroke(pen, "M-42-164C-80-144-110-110-128-68M-42-164C-66-124-82-70-84-18", bone, 4.5)
  outline(pen, "M-48-164Q-48-182-34-190Q-38-176-34-164Z", horn, line_color, 3.0)
  arm = "M0 0C0-60-14-120-42-164C-82-170-122-158-154-130"
  stroke(pen, arm, line_color, 15.0)
  stroke(pen, arm, bone, 8.0)
}

fn draw_tail(pen: Pen) {
  outline(pen, "M-96-58C-118-56-120-80-98-106C-76-82-74-58-96-58Z", "#b8488c", line_color, 4.0)
  outline(pen, "M12 24C-50 44-110 14-101-62L-91-62C-88-14-44-8-2-40Z", hide, line_color, 4.0)
  stroke(pen, "M-84-8C-66 18-36 26-8 22", "#23805f", 6.0)
}

fn draw_body(pen: Pen) {
  outline(
    pen,
    "M226 150L198 152 216 172 192 182 210 198 186 212 204 230Z",
    "#b8488c",
    line_color,
    4.0,
  )
  body = "M104 322C96 266 140 234 192 232C214 210 210 180 224 146L282 160C270 200 296 236 294 286C292 338 252 364 192 364C142 364 108 354 104 322Z"
  shade(pen, body, Point { x: 200.0, y: 200.0 }, Point { x: 150.0, y: 370.0 }, [
    hide,
    hide,
    "#23805f",
  ])
  fill(
    pen,
    "M281 165C270 200 296 236 294 286C292 330 264 356 222 362C248 332 252 292 246 252C242 222 244 195 252 165Z",
    "#f6dfa0",
  )
  plates = "M247 200Q263 208 279 203M245 226Q264 234 286 227M247 253Q268 262 292 254M249 281Q270 290 294 282M245 309Q266 318 289 311M237 336Q254 343 274 339"
  stroke(pen, plates, "#cfa95e", 3.0)
  stroke(pen, body, line_color, 4.0)
}

fn draw_legs(pen: Pen) {
  haunch = "M118 330C112 292 146 274 176 284C204 294 208 326 196 346C216 344 228 354 226 368H156C134 366 121 352 118 330Z"
  outline(pen, haunch, hide, line_color, 4.0)
  stroke(
    pen,
    "M140 308q7 8 14 0M158 302q7 8 14 0M150 324q7 8 14 0M168 318q7 8 14 0",
    "#23805f",
    3.0,
  )
  draw_claws(pen, Point { x: 214.0, y: 368.0 })
  arm = "M222 268C220 300 240 316 258 322C262 340 258 352 262 368H306C308 352 298 346 288 346C292 326 290 306 278 298C262 290 258 280 256 266"
  outline(pen, arm, hide, line_color, 4.0)
  draw_claws(pen, Point { x: 294.0, y: 368.0 })
}

fn draw_claws(pen: Pen, foot: Point) {
  at(
    pen,
    foot,
    () => outline(
      pen,
      "M-22-5q10-2 12 10q-8-2-12-3ZM-8-6q10-2 12 10q-8-2-12-3ZM6-8q11-1 13 11q-8-2-13-4Z",
      horn,
      line_color,
      2.5,
    ),
  )
}
