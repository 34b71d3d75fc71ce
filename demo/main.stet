// A program that uses the package. It draws a window of a tiling as an SVG picture, with one ribbon
// picked out, and outlines the hexagons that would flip if that ribbon's family slid.
import cli
import markup
import multigrid { Flip, Line, Multigrid, Point, Tile, Window }

// Prints a tiling as an SVG picture.
data Options {
  order: Int = 7,      // the rotational order
  width: F64 = 40.0,   // the window's width, in tile edges
  height: F64 = 28.0,  // the window's height
  x: F64 = 0.0,        // how far right the window's center is
  y: F64 = 0.0,        // how far up the window's center is
  slide: F64?,         // show the flips as family 0 slides to this offset, and one of its ribbons
}

Options is cli.Cli

const pixels_per_edge = 24.0

fn main() -> u8 {
  options = cli.read<Options>("demo") catch e { return cli.report(e) }
  Console.print(picture(options).text())
  0
}

fn picture(options: Options) -> Html {
  grid = Multigrid.symmetric(options.order)
  window = Window.around(Point { x: options.x, y: options.y }, options.width, options.height)
  tiles = grid.tiles(window)
  var shapes = tiles.map(tile => rhombus(tile, window, color(grid.sharp_angle(tile.id))))

  if options.slide is some(offset) {
    if central_line(tiles, options) is some(line) {
      for tile in grid.ribbon(line, window) { shapes.push(rhombus(tile, window, "#d1495b")) }
    }

    for flip in grid.slide(0, offset, window).flips { shapes.push(marker(flip, window)) }
  }

  (width, height) = (options.width * pixels_per_edge, options.height * pixels_per_edge)
  """
    <svg xmlns="http://www.w3.org/2000/svg" width="{width}" height="{height}">
    <g stroke="#1d2b36" stroke-linejoin="round">{shapes}</g>
    </svg>
    """
}

// The line of family 0 that passes nearest to the middle of the window.
fn central_line(tiles: [Tile], options: Options) -> Line? {
  center = Point { x: options.x, y: options.y }
  candidates = tiles.filter(tile => tile.id.first.family == 0)
  candidates.min_by(tile => tile.center().distance_to(center))?.id.first
}

// From deep blue for the thinnest tiles to sand for squares.
fn color(degrees: F64) -> Text {
  share = degrees / 90.0
  "hsl({(235.0 - 195.0 * share * share).round()} 48% {(24.0 + 58.0 * share).round()}%)"
}

fn rhombus(tile: Tile, window: Window, fill: Str) -> Html {
  points = tile.outline.map(point => pixel(point, window)).join(" ")
  "<polygon points='{points}' fill='{fill}'/>\n"
}

// Draws the three tiles as they would be after the flip.
fn marker(flip: Flip, window: Window) -> Html {
  outlines = flip.after.map(tile => rhombus(tile, window, "none"))
  "<g stroke='#ff9f1c' stroke-width='2.5'>{outlines}</g>"
}

// A picture's y points down from its top left corner.
fn pixel(point: Point, window: Window) -> Text {
  (x, y) = (point.x - window.left, window.top - point.y)
  "{(x * pixels_per_edge).to_fixed(2)},{(y * pixels_per_edge).to_fixed(2)}"
}
