// Everything that the game says about a page.
import ./board { Action, Board, Deed, Refusal }
import ./book
import ./game { Game, nearest_action }
import ./linkage { Step }
import ./mechanism { Cause, fights_itself, tears_a_joint }
import ./page { Direction, Page, Side, Spot }
import ./solver { Move }

// Names a piece by what it is on this side, as in "the blue bridge".
fn name(page: Page, piece: Size, side: Side = :front) -> Text {
  noun = if side is :front { page.pieces[piece].scenery.name } else { "strip" }
  "the {page.pieces[piece].color} {noun}"
}

fn capitalized(text: Str) -> Text { text[..1].upper_ascii() + text[1..] }

fn describe_steps(page: Page, driver: Size, steps: [Step]) -> Text {
  var text =
    "{name(page, driver)} slides {Direction.along(page.pieces[driver].axis, steps[driver])}"
  for at, piece in page.pieces {
    if at != driver and steps[at] != 0 {
      text.add(", {name(page, at)} {Direction.along(piece.axis, steps[at])}")
    }
  }

  "{capitalized(text)}."
}

fn name_joined(page: Page, joint: Size) -> Text {
  link = page.joints[joint].link
  "{page.pieces[link.first].color} and {page.pieces[link.second].color} strips"
}

fn describe_gluing(board: Board, joint: Size) -> Text {
  link = board.page.joints[joint].link
  strips = name_joined(board.page, joint)
  if fights_itself(board.page, board.pose.fixings, link.first) {
    return "Glued, but the {strips} can't move now. The joints make a loop that fights itself."
  }

  how = if link.reverses { "in opposite directions" } else { "together" }
  "Glued. The {strips} now move {how}."
}

// Whether this text warns if a pull on this joint's strips would tear a joint, and promises that
// they move if it wouldn't. That has to be so for either strip, pulled either way.
spec fn is_true_of_gluing(text: Str, board: Board, joint: Size) -> Bool {
  link = board.page.joints[joint].link
  every strip in [link.first, link.second] {
    every way in Direction.all {
      if tears_a_joint(board.page, board.pose.fixings, strip, way.step) {
        text.starts_with("Glued, but ")
      } else {
        text.starts_with("Glued. ")
      }
    }
  }
}

// `board` is as the deed left it.
fn describe_deed(board: Board, deed: Deed) -> Text {
  claim if deed is :glued(joint) and board.pose.fixings.get(joint) == :glued {
    is_true_of_gluing(result, board, joint)
  }

  page = board.page
  match deed {
    :walked | :crawled => page.story
    :hurried => "You hurry back to where you began. That counts as {Action.hurry.cost()} moves."
    :glued(joint) => describe_gluing(board, joint)
    :peeled(joint) =>
      "You peel off the glue, and keep it. The {name_joined(page, joint)} come apart here."
    :slid(driver, steps) => describe_steps(page, driver, steps)
  }
}

fn name_obstacle(board: Board, spot: Spot) -> Text {
  if board.cover_at(spot) is some(cover) and not cover.kind.has_footing {
    return name(board.page, cover.piece)
  }

  match board.page.terrain_at(spot) {
    :wall => if board.page.setting is :meadow { "a tree" } else { "a wall" }
    :firm_pivot | :loose_pivot => "a pivot"
    :edge => "the edge of the page"
    :gap if spot.side is :front and board.page.setting is not :sky => "the water"
    :gap => "a long drop"
    :paper | :hole => panic("paper is no obstacle")
  }
}

fn describe_cause(board: Board, cause: Cause) -> Text {
  page = board.page
  match cause {
    :pulled_both_ways(joint) => {
      piece = name(page, page.joints[joint].link.second)
      "{piece} is pulled both ways at once. Its joints make a loop that fights itself"
    }
    :end_of_slot(piece) => "{name(page, piece)} is at the end of its slot"
    :hits_page(piece, spot) => {
      obstacle = name_obstacle(board, spot)
      "{name(page, piece, spot.side)} would run into {obstacle}, on the {spot.side}"
    }
    :hits_piece(piece, other, spot) => {
      obstacle = name(page, other, spot.side)
      "{name(page, piece, spot.side)} would run into {obstacle}, on the {spot.side}"
    }
  }
}

fn describe_refusal(board: Board, refusal: Refusal) -> Text {
  match refusal {
    :no_way(spot) => "You stop at {name_obstacle(board, spot)}."
    :no_tab => "There's no tab to pull from here. Stand at one end of it, and back away."
    :no_hole => "There's no hole here."
    :hole_covered(piece, spot) =>
      "The hole is closed: {name(board.page, piece, spot.side)} lies across it."
    :no_loose_joint => "There's no loose joint here."
    :no_glue => "You have no glue. Peel some from another loose joint."
    :out_of_reach(piece) =>
      "This joint doesn't reach {name(board.page, piece, :back)}. Slide them into line first."
    :across_slot(piece) => {
      ways = if board.page.pieces[piece].axis is :vertical {
        "up and down"
      } else {
        "left and right"
      }

      "The {board.page.pieces[piece].color} tab only slides {ways}."
    }
    :jammed(_, jam) => "Nothing moves: {describe_cause(board, jam.cause)}."
    :no_footing(_, _) => "Nothing moves: you'd have nowhere to stand."
    :already_at_start => "You're already where you began."
    :dead_end => "You can't hurry back now: you'd be stranded where you began."
  }
}

fn joint_noun(page: Page, joint: Size) -> Str {
  if page.joints[joint].link.reverses { "pivot" } else { "flap" }
}

fn describe_move(page: Page, move: Move) -> Text {
  match move.deed {
    :walked => "walk on"
    :crawled => "crawl through the hole"
    :hurried => panic("a hint never hurries back")
    :glued(joint) => "glue the {joint_noun(page, joint)}"
    :peeled(joint) => "peel the {joint_noun(page, joint)} apart"
    :slid(driver, steps) => {
      piece = page.pieces[driver]
      verb = if move.action is :pull(_) { "pull" } else { "push" }
      "{verb} the {piece.color} tab {Direction.along(piece.axis, steps[driver])}"
    }
  }
}

fn describe_leaving(game: Game) -> Str {
  if game.is_on_last_page() { "greet the crane" } else { "turn the page" }
}

// The worm hides the stars when it stands on them, so then they aren't spoken of.
fn describe_hint(game: Game, next: Move?) -> Text {
  board = game.board()
  match next {
    some(move) if move.from == board.pose.worm => "from here, {describe_move(board.page, move)}"
    some(move) => "go to the stars, and {describe_move(board.page, move)}"
    none if board.is_finished() => "you're there. Press Space to {describe_leaving(game)}"
    none => "the way is open. Walk to the stars"
  }
}

fn describe_arrival(game: Game) -> Text {
  fewest = book.fewest_moves[game.page_number() - 1]
  "You made it in {game.trail().moves} moves. The fewest possible is {fewest}."
}

pub fn news(game: Game) -> Text {
  claim if game.news is :did(:glued(joint)) { is_true_of_gluing(result, game.board(), joint) }

  match game.news {
    :story if game.board().is_finished() => describe_arrival(game)
    :story => game.board().page.story
    :undid => "Undone."
    :nothing_to_undo => "There's nothing to undo on this page."
    :restarted => "The page folds shut, and opens as you found it. Press u if you didn't mean that."
    :hint(move) => "Hint: {describe_hint(game, move)}."
    :did(deed) => describe_deed(game.board(), deed)
    :refused(refusal) => describe_refusal(game.board(), refusal)
  }
}

// Says what an action would do from where the worm is, as in "pull the tab left".
fn describe_action(board: Board, action: Action) -> Text {
  match action {
    :walk(direction) => "push the tab {direction}"
    :pull(direction) => "pull the tab {direction}"
    :crawl => "crawl through the hole"
    :hurry => panic("Space never hurries back")
    :reglue => {
      at = board.loose_joint_underfoot() else panic("there's no joint to describe")
      noun = joint_noun(board.page, at)
      if board.pose.fixings[at] is :glued { "peel the {noun} apart" } else { "glue the {noun}" }
    }
  }
}

// Says what Space would do.
pub fn prompt(game: Game) -> Text? {
  if game.board().is_finished() { return describe_leaving(game) }
  describe_action(game.board(), try nearest_action(game.board()))
}
