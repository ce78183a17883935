// What the player can do, apart from any keys or screen.
import ./camera { Camera }
import ./challenge { Challenge }
import ./framing { Framing }
import ./garden { Choice, Garden }
import ./hint { Hint, Search }
import ./plane { Point, Spot }
import ./preview { Preview }
import ./tile { Shape }

// Each tick lays this share of the patch's size, so that a small growth can be followed tile by
// tile and a large one takes about as long. The cap keeps the keys responsive.
const growth_divisor = 30
pub const max_tiles_per_tick = 2500

// One choice can force many times the tiles that a patch has, so a late one could fill the
// computer's memory. Growth stops to ask each time that it has laid this many more tiles.
pub const tiles_between_pauses = 1_000_000

// A key that comes while a preview or a hint is on its way waits for this many tiles at most.
const tiles_per_look = 500

// Running takes about this many strides to go around the rim.
const strides_per_lap = 16

type Pace = steady | hurried

// What has come of asking for a hint.
pub type Advice = thinking(Search) | given(Hint) | needs_challenge

// Where the latest choice stands with being kept as a win.
pub type Keeping =
  // The player laid it on a patch that hadn't won, so it's to be kept if it wins. That promises no
  // win: a free garden's choices are eligible too, and one that settles without winning stays so.
  | eligible
  // It won, and a file was written with it or found to have it.
  | kept
  // It won, but it couldn't be written, and none of the garden's files had it.
  | unkept

pub type App {
  pub readonly garden: Garden,
  pub readonly challenge: Challenge?,
  // A position in the garden's rim.
  cursor: Size = 0,
  pub readonly shape: Shape = :thick,
  pace: Pace = :steady,
  // Growth waits for the player once the patch has this many tiles.
  pause_at: Size = 0,
  framing: Framing,
  pub readonly is_preview_on: Bool,
  preview: Preview? = none,
  pub readonly advice: Advice? = none,
  // This is none until the player lays a choice, after an undo, and for a choice on top of a win.
  pub readonly keeping: Keeping? = none,
}
  // No earlier preview is ever kept.
  claim if @preview is some(ahead) {
    @is_preview_on
      and identical(ahead.from, @garden)
      and @garden.rim().get(@cursor) == ahead.choice.edge
      and @shape == ahead.choice.shape
  }
  // What's said of keeping a win is about this very patch.
  claim if @keeping is some(:kept | :unkept) {
    @challenge is some(challenge) and challenge.is_won(@garden)
  }
  claim every method except [judge_new_win, count_win_as_kept] {
    if @keeping is some(:kept | :unkept) {
      @keeping == old @keeping and identical(@garden, old @garden) and @challenge == old @challenge
    }
  }
  // A choice is eligible just when it's laid on a patch that hasn't won. Only another choice or an
  // undo ends that, or takes away what's said of keeping it.
  claim every method except [judge_new_win, count_win_as_kept] {
    if @garden.turns == old @garden.turns {
      @keeping == old @keeping
    } else if @garden.turns.size > old @garden.turns.size and not (old self).is_won() {
      @keeping is some(:eligible)
    } else {
      @keeping is none
    }
  }

pub fn App.new(
  challenge: Challenge? = none,
  take garden: Garden = Garden.new(),
  is_preview_on: Bool = false,
) -> App {
  claim result.keeping is none

  framing = Framing.new(challenge?.flowers() else [], garden.patch.tiles)
  var app = App { garden, challenge, framing, is_preview_on }
  app.allow_more_growth()
  app
}

pub fn App.flowers(self) -> List<Point> { @challenge?.flowers() else [] }

pub fn App.is_won(self) -> Bool {
  claim result == any challenge: Challenge { @challenge == challenge and challenge.is_won(@garden) }

  @challenge is some(challenge) and challenge.is_won(@garden)
}

// The player's choice has just won, and there has been no attempt to keep it.
pub fn App.has_new_win(self) -> Bool { @keeping is some(:eligible) and @is_won() }

pub fn App.judge_new_win(edit self, is_kept: Bool) {
  proved require @has_new_win()

  @keeping = if is_kept { :kept } else { :unkept }
}

pub spec fn App.differs_only_in_keeping(self, other: App) -> Bool {
  identical(self, App { ..other, keeping: @keeping })
}

// The player has just saved this patch herself. A win whose tiles are still growing is judged
// once they settle.
pub fn App.count_win_as_kept(edit self) {
  claim @differs_only_in_keeping(old self)

  if @keeping is some(:unkept) { @keeping = :kept }
}

// The choice that `proceed` would make. There's none unless the garden is settled.
pub fn App.pending(self) -> Choice? {
  Choice { edge: try @garden.rim().get(@cursor), shape: @shape }
}

pub fn App.is_growing(self) -> Bool { @garden.state is :growing(_) and not @is_paused() }

pub fn App.is_paused(self) -> Bool {
  @garden.state is :growing(_) and @garden.patch.tiles.size >= @pause_at
}

// Moves the cursor clockwise by this many edges.
pub fn App.walk(edit self, edges: Int) {
  size = @garden.rim().size
  if size > 0 { @offer((@cursor + edges).floor_mod(size), @shape) }
}

pub fn App.run(edit self, strides: Int) {
  @walk(strides * max(@garden.rim().size / strides_per_lap, 2))
}

pub fn App.flip_shape(edit self) {
  @offer(@cursor, if @shape is :thick { :thin } else { :thick })
}

fn App.offer(edit self, cursor: Size, shape: Shape) {
  if cursor != @cursor or shape != @shape { @preview = none }
  (@cursor, @shape) = (cursor, shape)
}

// Lays the offered tile. While tiles are growing, it hurries them along instead, since there's no
// cursor until they've settled.
pub fn App.proceed(edit self) {
  if @pending() is some(choice) { return @lay(choice) }
  if @is_paused() { @allow_more_growth() }
  @hurry()
}

pub fn App.hurry(edit self) {
  claim identical(self, App { ..old self, pace: @pace })

  if @is_growing() { @pace = :hurried }
}

fn App.allow_more_growth(edit self) { @pause_at = @garden.patch.tiles.size + tiles_between_pauses }

fn App.lay(edit self, choice: Choice) {
  count = @garden.patch.tiles.size
  @forget_previews()
  @keeping = if @is_won() { none } else { :eligible }
  @garden.choose(choice) catch _ { panic("the cursor is on the rim") }
  @framing.include(@garden.patch.tiles[count..])
  @pace = :steady
  @allow_more_growth()
}

// Lays the next few forced tiles.
pub fn App.tick(edit self) {
  if not @is_growing() { return }
  count = @garden.patch.tiles.size
  steps = if @pace is :hurried { max_tiles_per_tick } else { count / growth_divisor + 1 }
  for _ in 0..min(min(steps, max_tiles_per_tick), @pause_at - count) { @garden.grow() }
  @framing.include(@garden.patch.tiles[count..])
  if @garden.turns.last() is some(turn) { @move_cursor_near(turn.choice.edge.middle()) }
}

// The cursor goes back to the choice that was undone.
pub fn App.undo(edit self) {
  undone = @garden.turns.last()?.choice else return
  @forget_previews()
  @keeping = none
  _ = @garden.undo()
  @move_cursor_near(undone.edge.middle())
  @shape = undone.shape
  @framing.measure(@flowers(), @garden.patch.tiles)
}

pub fn App.toggle_preview(edit self) {
  claim identical(@garden, old @garden)

  @forget_previews()
  @is_preview_on = not @is_preview_on
}

fn App.forget_previews(edit self) {
  @preview = none
  @framing.narrow()
}

pub fn App.finished_preview(self) -> read Preview? {
  if @preview is some(ahead) and ahead.is_finished() { ahead } else { none }
}

pub fn App.is_looking_ahead(self) -> Bool {
  @is_preview_on and @pending() is not none and @finished_preview() is none
}

// Works out the next few tiles of the preview.
pub fn App.look_ahead(edit self) {
  claim identical(@garden, old @garden)

  if not @is_looking_ahead() { return }
  choice = @pending() else return
  var ahead = @preview.take() else Preview.new(@garden, choice)
  for _ in 0..tiles_per_look { ahead.grow(@garden.patch) }
  @preview = ahead
  @widen_for_preview()
}

fn App.widen_for_preview(edit self) {
  if @preview is some(ahead) and ahead.is_finished() { @framing.widen(ahead.forced()) }
}

pub fn App.ask_for_hint(edit self) {
  claim identical(@garden, old @garden)

  challenge = @challenge else {
    @advice = :needs_challenge
    return
  }

  is_won_at_par = @garden.turns.size <= challenge.par and challenge.is_won(@garden)
  if is_won_at_par or @garden.state is :growing(_) or @is_thinking() { return }
  @advice = :thinking(Search.new(challenge, @garden, @pending()))
}

pub fn App.is_thinking(self) -> Bool { @advice is some(:thinking(_)) }

// Takes the next few steps toward a hint, and offers its choice once there is one.
pub fn App.think(edit self) {
  claim identical(@garden, old @garden)

  some(:thinking(search)) = edit @advice else return
  hint = search.advance(tiles_per_look) else return
  @advice = :given(hint)
  if hint is :lay(choice, _) {
    @offer(@garden.rim().find(choice.edge) else panic("a hint is on the rim"), choice.shape)
  }
}

pub fn App.drop_hint(edit self) { @advice = none }

fn App.move_cursor_near(edit self, spot: Spot) {
  nearest = @garden.rim().find_min_by(edge => edge.middle().distance_to(spot)) else return
  @offer(nearest, @shape)
}

// Where the player's attention is: the cursor, a dead end, or the choice that's still growing.
pub fn App.focus(self) -> Spot {
  match @garden.state {
    :settled(rim) => rim[@cursor].middle()
    :stuck(edge) => edge.middle()
    :growing(_) => @garden.turns[@garden.turns.size - 1].choice.edge.middle()
  }
}

// The camera for a main picture of this size.
pub fn App.camera(self, columns: Size, rows: Size) -> Camera {
  @framing.camera(@focus(), columns, rows)
}

pub fn App.zoom_in(edit self, columns: Size, rows: Size) { @framing.zoom_in(columns, rows) }

pub fn App.zoom_out(edit self, columns: Size, rows: Size) { @framing.zoom_out(columns, rows) }

pub fn App.show_whole(edit self) {
  @framing.show_whole()
  @widen_for_preview()
}
