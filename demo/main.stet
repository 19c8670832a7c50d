// A tiny picture editor. It plays a short session, and shows which steps each render had to run.

import stepstack { Budget, Output, Quality, Stack }

// A square of gray pixels, row by row.
data Picture { side: Size, pixels: List<u8> } where side > 0 and pixels.size == side * side

// Distances are in the original's pixels.
type Adjustment = blur(Int) | brighten(Int) | contrast(Int) | invert

type Editor = Stack<Adjustment, Picture>

const full_side = 32
const preview_side = 16

fn paint(side: Int, shade: fn(Int, Int) -> Int) -> Picture {
  Picture {
    side,
    pixels: List.filled_by(side * side, at => u8(shade(at % side, at / side).clamp(0, 255))),
  }
}

// Beyond its edges, a picture continues with the nearest pixel.
fn Picture.at(self, x: Int, y: Int) -> Int {
  @pixels[y.clamp(0, @side - 1) * @side + x.clamp(0, @side - 1)]
}

fn Picture.mean_around(self, x: Int, y: Int, radius: Int) -> Int {
  var total = 0
  for dy in -radius..=radius {
    for dx in -radius..=radius { total += @at(x + dx, y + dy) }
  }

  total / (2 * radius + 1).pow(2)
}

// Previews start from the same original, so the first step of one shrinks its input.
fn run(adjustment: Adjustment, input: Picture, quality: Quality) -> Output<Picture> {
  if quality is :preview and input.side > preview_side {
    scale = input.side / preview_side
    return adjust(adjustment, paint(preview_side, (x, y) => input.at(x * scale, y * scale)))
  }

  adjust(adjustment, input)
}

// The cost here is the number of pixels read. A real editor might time the step instead.
fn adjust(adjustment: Adjustment, input: Picture) -> Output<Picture> {
  radius = if adjustment is :blur(distance) { distance * input.side / full_side } else { 0 }
  value = paint(input.side, (x, y) => match adjustment {
    :blur(_) => input.mean_around(x, y, radius)
    :brighten(amount) => input.at(x, y) + amount
    :contrast(percent) => 128 + (input.at(x, y) - 128) * percent / 100
    :invert => 255 - input.at(x, y)
  })

  size = value.pixels.size
  Output { value, cost: size * (2 * radius + 1).pow(2), size }
}

fn render_and_report(edit editor: Editor, quality: Quality, event: Str) {
  var ran = List<Text>()
  _ = editor.render(quality, (adjustment, input, asked) => {
    ran.push("{adjustment}")
    run(adjustment, input, asked)
  })

  positions = editor.retained(quality).map(retained => retained.position)
  Console.print(
    "{event}\n  {quality} ran {ran.join(", ")}\n  and retains the results of {positions}"
  )
}

fn show(picture: Picture) {
  shades = " .:-=+*#%@"
  for y in 0..picture.side by 2 {  // A character is about twice as tall as it is wide.
    var line = ""
    for x in 0..picture.side {
      line.push_char(Char(shades[picture.at(x, y) * shades.size / 256]))
    }

    Console.print(line.trim_end())
  }
}

fn main() {
  ring = paint(full_side, (x, y) => {
    distance = ((x - 16).pow(2) + (y - 15).pow(2)).isqrt()
    if 7 <= distance <= 11 { 20 } else { 240 }
  })

  // There's room for two of the five results, at each quality.
  budget = Budget { full: 2 * full_side * full_side, preview: 2 * preview_side * preview_side }
  steps: List<Adjustment> = [:contrast(110), :blur(2), :invert, :brighten(0), :contrast(120)]
  var editor = Editor.new(ring, steps, budget)
  render_and_report(edit editor, :full, "Open the picture")

  for amount in [10, 20, 15] {
    editor.change(3, :brighten(amount))
    render_and_report(edit editor, :preview, "Drag step 3 to {amount}")
  }

  render_and_report(edit editor, :full, "Let go")
  editor.set_enabled(4, false)
  render_and_report(edit editor, :full, "Turn off step 4")
  editor.move(3, 2)
  render_and_report(edit editor, :full, "Move step 3 up")
  show(editor.render(:full, run).value)
}
