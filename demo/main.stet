// A program that uses the package. It draws a window of a tiling as an SVG picture, with one ribbon
// picked out, and outlines the hexagons that would flip if that ribbon's family slid. It can draw a
// panel instead, with its cut tiles picked out, or print the panel's cut list.
import cli
import markup
import multigrid { Flip, Line, Multigrid, Panel, PanelTile, Point, Slide, Tile, Window }

// Prints a tiling as an SVG picture.
data Options {
  order: Int = 7,  // the rotational order
  width: F64 = 40.0,  // the window's width, in tile edges
  height: F64 = 28.0,  // the window's height
  x: F64 = 0.0,  // how far right the window's center is
  y: F64 = 0.0,  // how far up the window's center is
  slide: F64?,  // show the flips as family 0 slides to this offset, and one of its ribbons
  count: Int? = none,  // stop the slide after this many flips
  outline: Points? = none,  // lay out a panel in place of the window, as in "0,0 8,0 0,6"
  holes: List<Points> = [],  // a hole in the panel
  cut_list: Bool = false,  // print the panel's cut list in place of a picture
}

Options is cli.Cli { holes as "--hole" }

data Points { ring: List<Point> }

Points is FromText {
  fn read(text: Str) -> Points? {
    var ring = List<Point>()
    for word in text.words() {
      (x, y) = word.cut(',')
      ring.push(Point { x: try x.to_float(), y: try (try y).to_float() })
    }

    Points { ring }
  }
}

Points is Shown {
  fn text(self) -> Text { @ring.map(point => "{point.x},{point.y}").join(" ") }
}

const pixels_per_edge = 24.0

fn main() -> u8 {
  options = cli.read<Options>("demo") catch e { return cli.report(e) }
  if options.outline is none and (options.cut_list or not options.holes.is_empty()) {
    return cli.report(cli.invalid("demo", "--hole and --cut-list need an --outline"))
  }

  if options.count is not none and options.slide is none {
    return cli.report(cli.invalid("demo", "--count needs a --slide"))
  }

  Console.print(output(options))
  0
}

fn output(options: Options) -> Text {
  outline = options.outline else return picture(options, window_scene(options)).text()
  panel = Panel(outline.ring, options.holes.map(hole => hole.ring))
  if options.cut_list { return cut_list(Multigrid.symmetric(options.order), panel) }
  picture(options, panel_scene(panel, outline.ring)).text()
}

// What's drawn, which is the panel if there is one, and otherwise the whole frame.
data Scene { panel: Panel?, frame: Window, center: Point, width: F64, height: F64 }

fn window_scene(options: Options) -> Scene {
  (center, width, height) = (Point { x: options.x, y: options.y }, options.width, options.height)
  Scene { panel: none, frame: Window.around(center, width, height), center, width, height }
}

fn panel_scene(take panel: Panel, outline: [Point]) -> Scene {
  frame = frame_around(outline)
  center = Point { x: frame.left + frame.right, y: frame.bottom + frame.top } / 2.0
  Scene { panel, frame, center, width: frame.right - frame.left, height: frame.top - frame.bottom }
}

fn picture(options: Options, scene: Scene) -> Html {
  (grid, frame) = (Multigrid.symmetric(options.order), scene.frame)
  (tile_shapes, central) = scene.drawn(grid)
  var shapes = tile_shapes

  if options.slide is some(offset) {
    if central is some(line) and line.family == 0 {
      for tile in scene.ribbon(grid, line) { shapes.push(rhombus(tile, frame, "#d1495b")) }
    }

    for flip in scene.slide(grid, offset, options.count).flips { shapes.push(marker(flip, frame)) }
  }

  svg(shapes, scene.width, scene.height)
}

// A shape for each tile, and the line that passes nearest to the center, of family 0 if it has any.
fn Scene.drawn(self, grid: Multigrid) -> (List<Html>, Line?) {
  if @panel is some(panel) {
    tiles = grid.layout(panel).tiles
    shapes = tiles.map(laid => panel_tile(laid, @frame, color(grid.sharp_angle(laid.tile.id))))
    return (shapes, tiles.min_by(laid => @remoteness(laid.tile))?.tile.id.first)
  }

  tiles = grid.tiles(@frame)
  shapes = tiles.map(tile => rhombus(tile, @frame, color(grid.sharp_angle(tile.id))))
  (shapes, tiles.min_by(tile => @remoteness(tile))?.id.first)
}

fn Scene.remoteness(self, tile: Tile) -> F64 {
  if tile.id.first.family == 0 { tile.center().distance_to(@center) } else { F64.infinity() }
}

fn Scene.ribbon(self, grid: Multigrid, line: Line) -> List<Tile> {
  if @panel is some(panel) { grid.panel_ribbon(line, panel) } else { grid.ribbon(line, @frame) }
}

fn Scene.slide(self, grid: Multigrid, to: F64, count: Int?) -> Slide {
  panel = @panel else return grid.slide(0, to, @frame, count)
  grid.panel_slide(0, to, panel, count)
}

// It leaves room for the tiles that stick out of the panel.
fn frame_around(ring: [Point]) -> Window {
  var frame = Window.around(ring[0], 0.0, 0.0)
  for point in ring {
    frame = Window {
      left: min(frame.left, point.x - 2.0),
      bottom: min(frame.bottom, point.y - 2.0),
      right: max(frame.right, point.x + 2.0),
      top: max(frame.top, point.y + 2.0),
    }
  }

  frame
}

// A cut tile's pieces are pink, and the rest of it is a faint outline.
fn panel_tile(laid: PanelTile, frame: Window, fill: Str) -> Html {
  :cut(pieces) = laid.fit else return rhombus(laid.tile, frame, fill)
  rings = pieces.flat_map(piece => [piece.outline] + piece.holes)
  path = rings.map(ring => "M{ring.map(point => pixel(point, frame)).join(" ")}Z").join("")
  "<g stroke='#b8c0c6'>{rhombus(laid.tile, frame, "none")}</g><path d='{path}' fill='#d67fc0'/>\n"
}

fn cut_list(grid: Multigrid, panel: Panel) -> Text {
  var lines: List<Text> = [columns(["angle", "whole", "cut", "area"])]
  for row in grid.layout(panel).cut_list {
    lines.push(columns([
      row.sharp_angle.to_fixed(4),
      "{row.whole}",
      "{row.cut}",
      row.area.to_fixed(4),
    ]))
  }

  lines.join("\n")
}

fn columns(cells: [Text]) -> Text { cells.map(cell => cell.pad_start(11)).join(" ") }

fn svg(shapes: [Html], edges_across: F64, edges_up: F64) -> Html {
  (width, height) = (edges_across * pixels_per_edge, edges_up * pixels_per_edge)
  """
    <svg xmlns="http://www.w3.org/2000/svg" width="{width}" height="{height}">
    <g stroke="#1d2b36" stroke-linejoin="round">{shapes}</g>
    </svg>
    """
}

// From deep blue for the thinnest tiles to sand for squares.
fn color(degrees: F64) -> Text {
  share = degrees / 90.0
  "hsl({(235.0 - 195.0 * share * share).round()} 48% {(24.0 + 58.0 * share).round()}%)"
}

fn rhombus(tile: Tile, window: Window, fill: Str) -> Html {
  points = tile.outline.map(point => pixel(point, window)).join(" ")
  "<polygon points='{points}' fill='{fill}'/>\n"
}

// Draws the three tiles as they would be after the flip.
fn marker(flip: Flip, window: Window) -> Html {
  outlines = flip.after.map(tile => rhombus(tile, window, "none"))
  "<g stroke='#ff9f1c' stroke-width='2.5'>{outlines}</g>"
}

// A picture's y points down from its top left corner.
fn pixel(point: Point, window: Window) -> Text {
  (x, y) = (point.x - window.left, window.top - point.y)
  "{(x * pixels_per_edge).to_fixed(2)},{(y * pixels_per_edge).to_fixed(2)}"
}
