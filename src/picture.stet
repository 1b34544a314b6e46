// Lays out the whole SVG page.
import markup
import ./cards { CurvedText }
import ./palette
import ./panel { Panel }
import ./plans { Plan }
import ./shapes { number }
import ./wheel_picture { WheelPicture }

const margin = 32.0

// A part of the page, whose top left corner is at (0, 0).
data Block { content: Html, width: F64, height: F64 }

fn moved(content: Html, x: F64, y: F64) -> Html {
  "<g transform='translate({number(x)} {number(y)})'>\n{content}</g>\n"
}

// Puts the wheels in rows, so that they make a block that's roughly square.
fn wheels_block(plan: Plan) -> Block {
  pictures = List.filled_by(plan.wheels.size, index => WheelPicture(plan, index))
  var curved = CurvedText(), parts = List<Html>(), width = 0.0, top = 0.0
  for row in pictures.chunks(max(pictures.size.isqrt(), 1)) {
    row_radius = row.map(each => each.radius).max() else panic("a chunk isn't empty")
    var left = 0.0
    for each in row {
      parts.push(moved(each.draw(edit curved), left + each.radius, top + row_radius))
      left += 2.0 * each.radius + margin
    }

    width = max(width, left)
    top += 2.0 * row_radius + margin
  }

  Block { content: "{parts}", width, height: top }
}

pub fn svg(plan: Plan) -> Text {
  drawn = wheels_block(plan)
  beside = Panel(plan)
  width = number(margin + drawn.width + beside.width + margin)
  height = number(margin + max(drawn.height, beside.height + margin))
  page: Html = """
    <svg xmlns='http://www.w3.org/2000/svg' xmlns:xlink='http://www.w3.org/1999/xlink' width='{width}' height='{height}' viewBox='0 0 {width} {height}' font-family='Helvetica, Arial, sans-serif'>
    <title>Crop rotation loops</title>
    <rect width='100%' height='100%' fill='{palette.paper}'/>
    {moved(drawn.content, margin, margin)}{moved(Html.join(beside.parts), margin + drawn.width, margin)}</svg>

    """
  page.xml()
}
