// These tests read the whole screen, and compare it with a plain account of where things belong.
// That uses none of the drawing code, and not even Piece.spot_of.
import ./book { PageNumber }
import ./dots { Dot, read_dots }
import ./game { every_tug, new_at, showing }
import ./linkage { Step }
import ./marks { marks_for }
import ./page { Color, Fixing, Offset, Spot }
import ./playing { reachable_by }
import ./solver { solve }
import ./sprites

// A column and a row of the screen.
type Place = (Int, Int)

// Returns the screen row by row.
fn read_screen(game: Game) -> List<List<Dot>> {
  var frame = Frame.new((80, 24))
  draw_page(edit frame, game, :done)
  read_dots(frame)
}

// Returns the color of the piece that a player would see in this dot.
fn Dot.piece_color(self) -> Color? {
  if @paper == (sprites.crane.paper else panic("the crane has no paper")).color() { return none }
  Color.all.first_where(color => {
    tones = sprites.tones(color)

    // The top of a tower has no paper of its own.
    @paper == tones.pale.color()
      or @paper == tones.full.color()
      or (@ink == tones.full.color() and @glyph is '▙' | '▄' | '▟' | '█' | '▀')
      or @glyph == Char(color.name.upper_ascii()[0])
  })
}

// Whether the worm or an arrow is drawn here, which may hide what's beneath.
fn Dot.is_overlaid(self) -> Bool {
  green = sprites.worm_shadow.ink.color()
  @ink == green or @paper == green or @glyph is '↑' | '↓' | '←' | '→'
}

// Returns the top left corner of a cell. A cell is three columns by two rows.
fn place_of(side: Side, x: Int, y: Int) -> Place {
  (3 * x + if side is :back { 41 } else { 0 }, 2 * y + 2)
}

// Moves a place by `offset` cells along this piece's axis, less what's still to be shown of the
// slide.
fn shifted(game: Game, piece: Size, place: Place, offset: Int) -> Place {
  :did(:slid(_, steps)) = game.news else panic("there's no slide")
  match game.board().page.pieces[piece].axis {
    :horizontal => (place.0 + 3 * offset - steps[piece] * [0, 1, 2][game.lag], place.1)
    :vertical => (place.0, place.1 + 2 * offset - steps[piece] * [0, 0, 1][game.lag])
  }
}

// Returns a game that has just made each slide that a player can make on this page, from each
// arrangement of the pieces.
fn every_slide(page_number: PageNumber) -> List<Game> {
  var games = List<Game>(), seen = Set<(List<Offset>, List<Step>)>()
  for (before, after) in every_tug(book.pages[page_number - 1]) {
    :did(:slid(_, steps)) = after.news else continue
    if seen.has((before.pose.offsets, steps)) { continue }
    seen.add((before.pose.offsets, steps))
    games.push(after)
  }

  games
}

fn expect_pieces_in_place(game: Game, screen: [List<Dot>]) {
  var colors = Map<Place, Color>()
  for index, piece in game.board().page.pieces {
    for part in piece.parts {
      start = place_of(part.side, part.x, part.y)
      (column, row) = shifted(game, index, start, game.board().pose.offsets[index])
      for at in 0..6 { colors[(column + at % 3, row + at / 3)] = piece.color }
    }
  }

  for row in 2..20 {
    for column in 0..80 {
      dot = screen[row][column]
      expect dot.is_overlaid() or dot.piece_color() == colors.get((column, row))
    }
  }
}

table joint_glyph(is_pivot: Bool, fixing: Fixing) -> Char {
  true  | :firm    => '┬'
  false | :firm    => '═'
  _     | :glued   => '●'
  _     | :unglued => '○'
}

fn expect_joints_in_place(game: Game, screen: [List<Dot>]) {
  for index, joint in game.board().page.joints {
    start = place_of(:back, joint.x, joint.y)
    owner = joint.link.first
    (column, row) = if joint.link.reverses {
      start
    } else {
      shifted(game, owner, start, game.board().pose.offsets[owner])
    }

    dot = screen[row][column + 1]
    expect dot.is_overlaid()
      or dot.glyph == joint_glyph(joint.link.reverses, game.board().pose.fixings[index])
  }
}

fn expect_worm_in_place(game: Game, screen: [List<Dot>]) {
  :did(:slid(driver, _)) = game.news else panic("there's no slide")
  worm = game.board().pose.worm
  for side in Side.all {
    (column, row) = shifted(game, driver, place_of(side, worm.x, worm.y), 0)
    eye = if side == worm.side { 'o' } else { '°' }
    expect screen[row][column].glyph == eye and screen[row][column + 2].glyph == eye
  }
}

test "both sides show every part, joint and the worm in its place, throughout every slide" {
  set_time_limit(120s)
  for slide in every_slide(each(1..=book.pages.size)) {
    var shown = copy slide
    for lag in reverse 0..3 {
      expect shown.lag == lag
      screen = read_screen(shown)
      expect_pieces_in_place(shown, screen)
      expect_joints_in_place(shown, screen)
      expect_worm_in_place(shown, screen)
      shown.advance_slide()
    }
  }
}

test "the cross that explains a jam can always be seen" {
  set_time_limit(120s)
  for (board, after) in every_tug(book.pages[each(0..book.pages.size)]) {
    if after.news is not :refused(:jammed(_, _)) { continue }
    screen = read_screen(after)
    expect marks_for(board, after.news).any(mark => {
      (column, row) = place_of(mark.spot.side, mark.spot.x, mark.spot.y)
      mark.kind is :cross
        and screen[row + 1][column..column + 3].map(dot => dot.glyph) == ['▄', '▀', '▄']
    })
  }
}

// Checks a hint whose next thing to do is on this spot. Either the player can see stars there and
// is sent to them, or the worm is there already and no stars are spoken of.
fn expect_hint_leads_to(game: Game, spot: Spot) {
  text = words.news(game)
  expect text.starts_with("Hint: ") and text.contains("stars") == (game.board().pose.worm != spot)
  if text.contains("stars") {
    (column, row) = place_of(spot.side, spot.x, spot.y)
    expect read_screen(game)[row + 1][column..column + 3].all(dot => dot.glyph == '*')
  }
}

test "hints lead all the way through each page, and only speak of stars that can be seen" {
  set_time_limit(120s)
  var game = new_at(each(1..=book.pages.size))
  while not game.board().is_finished() {
    game.ask_for_hint()
    moves = solve(game.board()) else panic("there's no way")
    target = moves.first_where(move => move.deed is not :walked)?.from else game.board().page.goal
    for move in moves {
      expect_hint_leads_to(game, target)
      game.act(move.action)
      if move.deed is not :walked { break }
    }
  }

  game.ask_for_hint()
  expect_hint_leads_to(game, game.board().page.goal)
}

type Ground = paper | hole | gap | wall | goal

// Returns what a player would take a bare cell for, going by the dot at its top left corner.
fn Dot.ground(self) -> Ground {
  if @glyph is '»' | '▚' { return :goal }
  if @glyph == '▟' { return :hole }
  if @glyph is '▗' | '┴' { return :wall }

  // Paper is light and warm, while water, sky and shadow have little red in them.
  if @paper is :rgb(red, _, _) and red > 128 { :paper } else { :gap }
}

test "both sides show the ground as it is, and each hole in the same place" {
  opened = new_at(each(1..=book.pages.size))
  board = opened.board()
  screen = read_screen(opened)
  for side in Side.all {
    for y in 0..9 {
      for x in 0..13 {
        spot = Spot { side, x, y }
        (column, row) = place_of(side, x, y)
        dot = screen[row][column]
        if board.cover_at(spot) is not none or dot.is_overlaid() { continue }
        match board.page.terrain_at(spot) {
          :paper => expect dot.ground() == if spot == board.page.goal { :goal } else { :paper }
          :hole => expect dot.ground() == :hole
          :gap => expect dot.ground() == :gap
          :wall => expect dot.ground() == :wall
          :firm_pivot | :loose_pivot => expect dot.glyph == '╭'
          :edge => panic("the page has no such cell")
        }
      }
    }
  }
}

test "without color, no cell that bears the worm looks like one that doesn't" {
  set_time_limit(120s)
  var bears_by_look = Map<List<Char>, Bool>()
  for board in reachable_by(book.pages[each(0..book.pages.size)], pose => pose.arrangement()) {
    screen = read_screen(showing(board))
    for side in Side.all {
      for y in 0..9 {
        for x in 0..13 {
          spot = Spot { side, x, y }
          bears =
            board.cover_at(spot)?.kind.has_footing else board.page.terrain_at(spot).has_footing
          (column, row) = place_of(side, x, y)
          look = List.filled_by(6, at => screen[row + at / 3][column + at % 3].glyph)
          expect bears_by_look.get_or_insert(look, bears) == bears
        }
      }
    }
  }
}
