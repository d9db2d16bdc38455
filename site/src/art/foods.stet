// The cutting patterns for the food. Each is centered on its face, with its foot `flight.reach`
// below that.
import ../rules/menu { Food }
import ./paper { Pen, at, cream, cut, disc, scribble }

// The lit and the shaded side of a food's pleats.
pub table pleat_colors(food: Food) -> (Str, Str) {
  :curry    => ("#eda031", "#c46a1c")
  :dumpling => ("#fcefd3", "#dcbf8e")
  :noodles  => ("#fcdc74", "#dfa437")
  :jelly    => ("#f76d88", "#cf3559")
  :pizza    => ("#fbcf5c", "#dd6b35")
  :sausage  => ("#e58a6b", "#b8503c")
  :pancakes => ("#f3c67c", "#c7863f")
  :maki     => ("#f8f5ea", "#5c8a5a")
  :mochi    => ("#fcd3e1", "#e79dbb")
}

pub fn draw(pen: Pen, food: Food) {
  match food {
    :curry => curry(pen)
    :dumpling => dumpling(pen)
    :noodles => noodles(pen)
    :jelly => jelly(pen)
    :pizza => pizza(pen)
    :sausage => sausage(pen)
    :pancakes => pancakes(pen)
    :maki => maki(pen)
    :mochi => mochi(pen)
  }
}

fn curry(pen: Pen) {
  cut(pen, "#c46a1c", "M-35 14L-34-8L-25-24L-11-33L7-34L23-26L33-10L35 14Z")
  cut(pen, "#eda031", "M-30 14L-29-7L-20-21L-8-28L7-29L20-21L28-7L30 14Z")
  cut(pen, "#d9472b", "M-20-25L-11-28L-9-20L-18-17ZM18-20L26-15L22-9L15-13Z")
  cut(pen, "#f7f1e3", "M-39 13L39 12L32 25L22 30H-22L-32 25Z")
  cut(pen, "#3f6fb5", "M-38 16L38 15L35 20L-35 21Z")
  cut(pen, "#eda031", "M-30 11H-20L-21 21L-25 24L-29 20Z")
}

fn dumpling(pen: Pen) {
  cut(
    pen,
    "#dcbf8e",
    "M-37 14L-35-4L-26-18L-12-27L-13-38L-4-34L1-41L6-34L14-37L12-27L26-18L35-4L37 14L27 29H-27Z",
  )
  cut(pen, "#fcefd3", "M-33 13L-31-3L-22-16L-7-26L1-34L8-26L22-16L31-3L33 13L24 26H-24Z")
  cut(pen, "#ead3a6", "M-4-27L-23-10L-16-12ZM0-27L-5-12L1-15ZM4-27L10-12L13-16ZM7-26L25-8L22-15Z")
}

fn noodles(pen: Pen) {
  cut(pen, "#d9472b", "M4-16L27-52L31-49L7-14ZM10-14L38-44L41-40L13-12Z")
  cut(pen, "#dfa437", "M-37 20L-35-6L-25-24L-9-33L10-32L26-22L35-5L37 20L28 29H-28Z")
  cut(pen, "#fcdc74", "M-35 24Q-38-30 0-31Q37-30 35 24H30Q32-25 0-26Q-33-25-30 24Z")
  cut(pen, "#ffeaa0", "M-28 27Q-30-22 0-23Q29-22 28 27H23Q24-17 0-18Q-25-17-23 27Z")
  disc(pen, "#fcdc74", at(0, 5), 22)
  cut(pen, "#ffeaa0", "M-6-28Q-24-48-28-33L-24-31Q-20-39-11-26Z")
}

fn jelly(pen: Pen) {
  cut(
    pen,
    "#cf3559",
    "M-37 29L-31 2L-27-1L-23-24L-15-30L-8-27L0-31L8-27L15-30L23-24L27-1L31 2L37 29Z",
  )
  cut(pen, "#f76d88", "M-28 27L-19-22L-13-26L-7-22L0-27L7-22L13-26L19-22L28 27Z")
  cut(pen, "#ffb9c5", "M-16-21L-12-22L-14-12H-17Z")
  cut(pen, cream, "M-13-27L-9-36L-3-37L2-46L5-37L10-35L13-27Z")
}

fn pizza(pen: Pen) {
  cut(pen, "#d9472b", "M0-47L36 20H-36Z")
  cut(pen, "#fbcf5c", "M0-45L16-18L22-12L33 16L-33 17L-23-10L-15-19Z")
  for topping in [at(0, -24), at(-23, 11), at(23, 11)] { disc(pen, "#c93a2c", topping, 6.5) }
  cut(pen, "#d8974a", "M-38 17L0 19L38 16L40 24L35 29H-35L-40 24Z")
}

fn sausage(pen: Pen) {
  cut(pen, "#963c2e", "M3-35L-4-48L5-45L13-47L8-35Z")
  cut(pen, "#b8503c", "M-19 29L-27 16L-28-6L-21-27L-7-38L11-38L23-29L25-8L28 14L21 29Z")
  cut(pen, "#e58a6b", "M-16 26L-23 14L-23-6L-17-24L-5-33L9-33L18-26L20-7L23 13L18 26Z")
  cut(pen, "#f9d23f", "M-17-20L-8-29L-1-23L7-30L17-21L15-18L7-25L-1-18L-8-24L-14-17Z")
}

fn pancakes(pen: Pen) {
  for i in 0..4 {
    paper.placed(pen, at(2.5 * paper.wobble(F64(i)), 22.0 - 13.0 * F64(i)), () => {
      cut(pen, "#f3c67c", "M-35-2L-29-8H29L35-2L34 4L28 7H-28L-34 4Z")
    })
  }

  cut(pen, "#a85a25", "M-29-24L-14-29H15L30-24L29-4L25-2L22-17L-19-16L-22-8L-26-9Z")
  cut(pen, "#ffec8f", "M-9-37L10-35L9-24L-10-26Z")
}

fn maki(pen: Pen) {
  cut(pen, "#f58a63", "M-12-28L-17-46L-5-41L0-48L5-28Z")
  disc(pen, "#5c8a5a", at(0, -4), 35)
  disc(pen, "#1f3529", at(0, -4), 32)
  paper.star(pen, "#f8f5ea", at(0, -4), 17, 25, 28)
  cut(pen, "#f9a07c", "M-19-14L0-19L19-14L20 9L0 16L-20 9Z")
}

fn mochi(pen: Pen) {
  cut(pen, "#e79dbb", "M-38 17L-34-5L-22-21L0-28L22-21L34-5L38 17L29 29H-29Z")
  cut(pen, "#fcd3e1", "M-33 14L-30-4L-19-18L0-24L19-18L30-4L33 14L25 23H-25Z")
  cut(pen, "#dd3b48", "M-11-22L-10-34L0-45L10-34L11-22L0-18Z")
  scribble(pen, cream, 1.8, "M-4-27v1M4-27v1M0-35v1")
}
