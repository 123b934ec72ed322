// The dragon's head, which is where her mood shows. It's drawn from its middle, facing right.
import browser
import ./layout { Point }
import ./pen { Pen, circle, fill, glow, noise, outline, oval, stroke }

pub type Mood = content | thoughtful | cross | delighted

pub const hide = "#37b083"
pub const horn = "#fbeecb"
pub const line_color = "#10231f"

const seconds_between_blinks = 4.5

pub fn draw_head(pen: Pen, mood: Mood, seconds: F64, gaze: Point) {
  outline(pen, "M6-52C2-78-12-98-36-108C-24-90-22-72-22-50Z", "#d9c391", line_color, 4.0)
  outline(pen, "M-40-14L-76-18-58-2-74 14-50 16-54 34-28 26Z", "#b8488c", line_color, 4.0)
  skull = "M-48-8C-52-48-15-66 18-56C36-50 44-36 62-32C78-30 84-42 100-34C118-24 118 8 100 18C75 32 40 30 10 36C-20 42-45 22-48-8Z"
  fill(pen, skull, hide)
  fill(
    pen,
    "M106 13C80 32 40 30 10 36C-4 39-16 36-26 30C-6 28 10 22 24 12C50 22 80 20 106 13Z",
    "#f6dfa0",
  )
  stroke(pen, skull, line_color, 4.0)
  outline(
    pen,
    "M-16-50C-30-76-56-92-86-92C-66-78-54-58-42-32C-30-32-20-38-16-50Z",
    horn,
    line_color,
    4.0,
  )
  fill(pen, oval(-8.0, 8.0, 15.0, 9.0), "rgb(255 130 150 / 0.45)")
  fill(pen, oval(94.0, -19.0, 6.0, 4.5), line_color)
  draw_mouth(pen, mood)
  if mood == :delighted or seconds % seconds_between_blinks > seconds_between_blinks - 0.15 {
    stroke(pen, "M-2-18Q14-38 30-18M-2-18L-10-22M2-24L-5-30", line_color, 4.5)
  } else {
    draw_eye(pen, mood, gaze)
  }

  draw_breath(pen, mood, seconds)
}

fn draw_mouth(pen: Pen, mood: Mood) {
  outline(pen, "M66 18L72 32 78 17Z", "white", line_color, 2.5)
  corner = match mood {
    :content => "40 19 22 6M18 10L27 2"
    :thoughtful => "44 17 26 14"
    :cross => "44 12 24 22"
    :delighted => "34 22 16-1M11 3L22-4"
  }

  stroke(pen, "M107 11C84 20 70 19 58 18Q{corner}", line_color, 3.5)
}

// The lid's edge runs from one height at the back of the eye to another at the front.
fn draw_eye(pen: Pen, mood: Mood, gaze: Point) {
  (back, front) = match mood {
    :cross => (-38.0, -20.0)
    :thoughtful => (-26.0, -29.0)
    :content | :delighted => (-35.0, -34.0)
  }

  eye = oval(14.0, -21.0, 16.0, 18.0)
  pupil = Point { x: 14.0 + 7.0 * gaze.x, y: -20.0 + 6.0 * gaze.y }
  outline(pen, eye, "#ffd84d", line_color, 3.0)
  pen.save()
  pen.clip(Path2D(eye))
  fill(pen, oval(pupil.x, pupil.y, 5.5, 12.0), line_color)
  fill(pen, circle(pupil.x + 3.0, pupil.y - 4.0, 3.0), "white")
  fill(pen, "M-4-42V{back}L32 {front}V-42Z", "#23805f")
  pen.restore()
  stroke(pen, "M29 {front}L0 {back}l-9-5M4 {back}l-7-9", line_color, 4.0)
}

// Puffs drift up from her nostril. They're smoke as a rule, and fire when she's pleased.
fn draw_breath(pen: Pen, mood: Mood, seconds: F64) {
  (puffs, speed) = match mood {
    :content | :thoughtful => (3, 0.25)
    :cross => (6, 0.7)
    :delighted => (14, 1.2)
  }

  for puff in 0..puffs {
    age = (seconds * speed + F64(puff) / F64(puffs)) % 1.0
    center = Point { x: 98.0 + age * (26.0 * noise(puff) - 4.0), y: -28.0 - 62.0 * age }
    if mood == :delighted {
      glow(
        pen,
        center,
        12.0 + 22.0 * age,
        "255 {230.0 - 150.0 * age} {120.0 - 110.0 * age}",
        1.0 - age * age,
      )
    } else {
      fill(
        pen,
        circle(center.x, center.y, 3.0 + 11.0 * age),
        "rgb(200 190 220 / {0.4 * (1.0 - age)})",
      )
    }
  }
}
