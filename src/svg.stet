// Words the cuts as an SVG drawing at the scan's true size.
import ./piece { Piece }

// The scan's pixels per inch.
pub type Dpi = Int where 1 <= it <= 9600

const microns_per_inch = 25_400

// Halves are rounded up.
fn microns(pixels: Size, dpi: Dpi) -> Int { (2 * pixels * microns_per_inch + dpi) / (2 * dpi) }

fn millimeters(pixels: Size, dpi: Dpi) -> Text {
  length = microns(pixels, dpi)
  "{length / 1000}.{(length % 1000).zero_pad(3)}mm"
}

// A cut that starts where the one before ended continues its polyline.
pub fn drawing(cuts: [Piece], width: Size, height: Size, dpi: Dpi) -> Text {
  var text = `<svg xmlns="http://www.w3.org/2000/svg"`
  text.add(" width=\"{millimeters(width, dpi)}\" height=\"{millimeters(height, dpi)}\"")
  text.add(" viewBox=\"-0.5 -0.5 {width} {height}\"")
  text.add(" fill=\"none\" stroke=\"black\" stroke-linecap=\"round\">\n")
  for i, cut in cuts {
    if i == 0 or cuts[i - 1].to != cut.from {
      text.add("<polyline points=\"{cut.from.x},{cut.from.y}")
    }

    text.add(" {cut.to.x},{cut.to.y}")
    if i == cuts.size - 1 or cuts[i + 1].from != cut.to { text.add("\"/>\n") }
  }

  text.add("</svg>\n")
  text
}
