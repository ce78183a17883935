// A picture made of terminal cells. Each cell shows two colored halves, or lines as braille dots,
// or one symbol.
import extra/tui { Color, Frame, Style }
import ./camera { Camera }
import ./plane { Spot }

pub const soil: Color = :rgb(18, 18, 18)

// The bit for each of a braille pattern's dots, by row and then by column.
const dot_bits: [[u8; 2]; 4] = [[0x01, 0x08], [0x02, 0x10], [0x04, 0x20], [0x40, 0x80]]
const blank_braille = 0x2800

data Cell {
  top: Color = soil,
  // A cell that's all one color behind its dots has none.
  bottom: Color? = none,
  dots: u8 = 0,
  symbol: Char? = none,
  ink: Color = soil,
}

pub type Canvas { pub readonly camera: Camera, cells: List<Cell> }

pub fn Canvas.new(camera: Camera) -> Canvas {
  Canvas { camera, cells: List.filled(camera.columns * camera.rows, Cell {}) }
}

// Colors the whole picture. A cell with dots has only one color behind them, so leave
// `splits_cells` off if there will be lines.
pub fn Canvas.fill(edit self, splits_cells: Bool, color_at: fn(Spot) -> Color) {
  camera = @camera
  for index, edit cell in @cells {
    (column, row) = (F64(index % camera.columns) + 0.5, F64(index / camera.columns))
    if splits_cells {
      cell.top = color_at(camera.spot_at(column, row + 0.25))
      cell.bottom = color_at(camera.spot_at(column, row + 0.75))
    } else {
      cell.top = color_at(camera.spot_at(column, row + 0.5))
    }
  }
}

// Returns none for a place that's outside the picture.
fn Canvas.index_at(self, column: F64, row: F64) -> Size? {
  if not (0.0 <= column < F64(@camera.columns) and 0.0 <= row < F64(@camera.rows)) { return none }
  (try row.floor().to_int()) * @camera.columns + (try column.floor().to_int())
}

pub fn Canvas.line(edit self, from: Spot, to: Spot, ink: Color) {
  (from_column, from_row) = @camera.locate(from)
  (to_column, to_row) = @camera.locate(to)
  (across, down) = (to_column - from_column, to_row - from_row)
  steps = max(2.0 * across.abs(), 4.0 * down.abs()).ceil().to_int() else panic("a line is short")
  for step in 0..=steps {
    part = F64(step) / F64(max(steps, 1))
    (column, row) = (from_column + part * across, from_row + part * down)
    edit cell = @cells[@index_at(column, row) else continue]
    if cell.symbol is not none { continue }
    dot_row = ((row - row.floor()) * 4.0).floor().to_int_clamped(0, 3)
    dot_column = ((column - column.floor()) * 2.0).floor().to_int_clamped(0, 1)
    cell.dots |= dot_bits[dot_row][dot_column]
    cell.ink = ink
  }
}

// Writes text that's centered on the spot, over any lines there.
pub fn Canvas.write(edit self, spot: Spot, text: Str, ink: Color, background: Color? = none) {
  (column, row) = @camera.locate(spot)
  symbols = text.char_list()
  for offset, symbol in symbols {
    edit cell = @cells[@index_at(column + F64(offset - symbols.size / 2), row) else continue]
    cell.symbol = symbol
    cell.ink = ink
    if background is some(color) { cell.top = color }
  }
}

pub fn Canvas.show(self, edit frame: Frame) {
  for index, cell in @cells {
    (symbol, style) = cell.look()
    frame.put(index % @camera.columns, index / @camera.columns, "{symbol}", style)
  }
}

fn Cell.look(self) -> (Char, Style) {
  inked = Style { color: @ink, background: @top }
  if @symbol is some(symbol) { return (symbol, Style { ..inked, bold: true }) }
  if @dots != 0 {
    return (Char.of(blank_braille + u32(@dots)) else panic("every pattern is a character"), inked)
  }

  bottom = @bottom else return (' ', Style { background: @top })

  // Bare soil is never inked, so that a terminal with no colors still shows the patch's shape.
  match (@top == soil, bottom == soil) {
    (true, true) => (' ', Style { background: soil })
    (true, false) => ('▄', Style { color: bottom, background: soil })
    _ => (if @top == bottom { '█' } else { '▀' }, Style { color: @top, background: bottom })
  }
}
