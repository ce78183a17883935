// Draws the garden: its heading, pictures, legend and status line. It changes nothing.
import extra/term_ui as ui
import extra/tui { Frame, Style }
import ./app { App }
import ./camera { Camera }
import ./picture
import ./status { choice_count, tile_count }
import ./tile { Shape }

const close_up_scale = 9.0
const legend_rows = 5

// Returns the main picture's columns and rows, which zooming needs.
pub fn show(app: App) -> (Size, Size) {
  var picture_size: (Size, Size) = (0, 0)
  heading(app)
  ui.row(height: :fill, gap: 1, () => {
    ui.with_size((columns, rows) => {
      picture_size = (columns, rows)
      ui.canvas((edit frame) => draw(edit frame, app, app.camera(frame.columns, frame.rows)))
    })

    ui.column(width: :percent(35), () => {
      close_up(app)
      legend(app)
    })
  })

  line = status.line(app)
  ui.label(line.text, style: line.style)
  picture_size
}

fn heading(app: App) {
  choices = choice_count(app.garden.turns.size)
  ui.row(gap: 2, () => {
    ui.label(title(app), style: Style { bold: true }, width: :fill)
    ui.label("{choices}, {tile_count(app.garden.patch.tiles.size)}")
  })
}

fn title(app: App) -> Text {
  challenge = app.challenge else return "Never Repeating Tile Garden"
  flowers = challenge.flowers()
  covered = flowers.count(flower => app.garden.patch.covers(flower))
  "{challenge.title}: {covered} of {flowers.size} covered, par {challenge.par}"
}

fn close_up(app: App) {
  ui.panel("Close up", height: :fill, () => ui.canvas((edit frame) => {
    camera = Camera {
      center: app.focus(),
      scale: close_up_scale,
      columns: frame.columns,
      rows: frame.rows,
    }

    draw(edit frame, app, camera)
  }))
}

fn draw(edit frame: Frame, app: App, camera: Camera) {
  picture.draw(edit frame, camera, app.garden, app.pending(), app.finished_preview(), app.flowers())
}

// The key to the colors, for the latest choices.
fn legend(app: App) {
  turns = app.garden.turns
  ui.panel("Choices", height: :fixed(legend_rows + 2), () => {
    for index in max(turns.size - legend_rows, 0)..turns.size {
      forced = app.garden.tiles_brought_by(index) - 1
      ui.label(legend_row(index + 1, turns[index].choice.shape, forced), style: Style {
        color: picture.color_of(index),
      })
    }
  })
}

// At 80 columns there are 25 for this, and a count below a billion can take 11.
fn legend_row(number: Size, shape: Shape, forced: Size) -> Text {
  "█ {"{number}".pad_start(2)} {shape.name.pad_end(5)} +{forced.with_commas()}"
}
