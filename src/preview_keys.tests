// The preview as the player meets it: its keys, its line, and its place in the pictures.
import system { FakeDisk }
import /test/key
import ./helpers { is_gray }
import ./player { Player }

with Fs, Disk, FileInfo, FileControl = FakeDisk.new()

test "the main picture shows both tiles of the first preview whole, with their gray arrows" {
  var ann = Player.new()
  expect ann.status_after(key.preview + key.space) == "This thin tile would force 2 tiles."
  arrows = ann.main_picture().filter(cell => is_gray(cell.style.color) and cell.symbol is '←'..='⇙')
  expect arrows.map(cell => (cell.symbol, cell.row, cell.column))
    == [('⇒', 8, 24), ('⇖', 9, 33), ('↑', 10, 18), ('⇑', 10, 27), ('↑', 13, 35)]
}
