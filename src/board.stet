// A page in play: where its pieces and the worm are, and what the worm can do there.
part outcomes

import ./linkage { Step }
import ./mechanism {
  Jam, covers, is_clear, is_forced, is_moved_by, is_real, passes_through_nothing,
}
import ./page { Arrangement, Cover, Direction, Fixing, Offset, Page, Part, Side, Spot }

// All that can change on a page.
pub data Pose { offsets: List<Offset>, fixings: List<Fixing>, worm: Spot, glue: Size }

pub fn Pose.arrangement(self) -> Arrangement {
  Arrangement { offsets: @offsets, fixings: @fixings }
}

pub type Action =
  | walk(Direction)  // Walking into a tab pushes it.
  | pull(Direction)  // Steps this way, and drags the tab that's on the opposite side.
  | crawl
  | reglue  // Glues the loose joint that's underfoot, or peels it apart.
  | hurry   // Goes straight back to the page's start.

// How many moves this counts as.
pub fn Action.cost(self) -> Size {
  if self is :hurry { 25 } else { 1 }
}

pub type Deed =
  | walked
  | crawled
  | hurried
  | glued(joint: Size)
  | peeled(joint: Size)
  | slid(driver: Size, steps: List<Step>)

pub type Refusal =
  | no_way(Spot)
  | no_tab
  | no_hole
  | hole_covered(piece: Size, spot: Spot)
  | no_loose_joint
  | no_glue
  | out_of_reach(piece: Size)
  | across_slot(piece: Size)
  | jammed(driver: Size, jam: Jam)
  // The pieces could move by these steps, but the worm would have nowhere to stand.
  | no_footing(spot: Spot, steps: List<Step>)
  | already_at_start
  | dead_end

pub type Board { pub readonly page: Frozen<Page>, pub readonly pose: Pose }
  claim @pose.fixings.size == @page.joints.size
  // No piece overlaps anything or leaves its slot.
  claim is_clear(@page, @pose.offsets)
  // The worm is never crushed, or left with nothing underfoot.
  claim is_safe(@page, @pose.offsets, @pose.worm)
  // Every dab of glue is either with the worm or in a joint.
  claim @pose.glue + @pose.fixings.count(fixing => fixing is :glued)
    == @page.spare_glue + @page.joints.count(joint => joint.starts_as is :glued)
  // Firm joints stay firm, and loose ones stay loose.
  claim every at in 0..@pose.fixings.size {
    (@pose.fixings[at] is :firm) == (@page.joints[at].starts_as is :firm)
  }

spec fn is_safe(page: Page, offsets: [Offset], spot: Spot) -> Bool {
  offsets.size == page.pieces.size
    and (page.terrain_at(spot).has_footing
      or any i in 0..offsets.size { covers(page.pieces[i], offsets[i], spot) })
    and every i in 0..offsets.size {
      every part in page.pieces[i].parts {
        part.kind.has_footing or page.pieces[i].spot_of(part, offsets[i]) != spot
      }
    }
}

fn can_stand(page: Page, offsets: [Offset], spot: Spot) -> Bool {
  require offsets.size == page.pieces.size
  claim result == is_safe(page, offsets, spot)

  var has_footing = page.terrain_at(spot).has_footing
  for at, piece in page.pieces {
    for part in piece.parts {
      if piece.spot_of(part, offsets[at]) != spot { continue }
      if not part.kind.has_footing { return false }
      has_footing = true
    }
  }

  has_footing
}

// Whether everything is where the page starts it.
pub spec fn Board.is_as_found(self) -> Bool {
  @pose.worm == @page.start
    and @pose.glue == @page.spare_glue
    and @pose.fixings == @page.joints.map(joint => joint.starts_as)
    and every offset in @pose.offsets { offset == 0 }
}

pub fn Board.new(take page: Page) -> Board {
  claim result.page == old page and result.is_as_found()

  Board.sharing(Frozen.of(page))
}

// Returns this page as it's found, without making a copy of it.
pub fn Board.sharing(take page: Frozen<Page>) -> Board {
  claim result.page == old page and result.is_as_found()

  offsets: List<Offset> = List.filled(page.pieces.size, 0)
  if not mechanism.is_laid_out(page, offsets) or not can_stand(page, offsets, page.start) {
    panic("a page starts with something out of place")
  }

  pose = Pose {
    offsets,
    fixings: page.joints.map(joint => joint.starts_as),
    worm: page.start,
    glue: page.spare_glue,
  }

  Board { page, pose }
}

pub fn Board.is_finished(self) -> Bool { @pose.worm == @page.goal }

pub fn Board.cover_at(self, spot: Spot) -> Cover? { @page.cover_at(@pose.offsets, spot) }

// Returns where this joint is now. A flap travels with its piece.
pub fn Board.joint_spot(self, index: Size) -> Spot {
  // A pivot stays where it's pinned, and a flap stays on its own cell of its piece.
  claim if @page.joints.get(index) is some(joint) {
    owner = joint.link.first
    cell = Part { kind: :flap, side: :back, x: joint.x, y: joint.y }
    result == @page.pieces[owner].spot_of(
      cell,
      if joint.link.reverses { 0 } else { @pose.offsets[owner] },
    )
  }

  joint = @page.joints[index]
  spot = Spot { side: :back, x: joint.x, y: joint.y }
  if joint.link.reverses { return spot }
  spot.moved(@page.pieces[joint.link.first].axis, @pose.offsets[joint.link.first])
}

pub fn Board.loose_joint_underfoot(self) -> Size? {
  for at, fixing in @pose.fixings {
    if fixing is not :firm and @joint_spot(at) == @pose.worm { return at }
  }

  none
}

// Whether this piece lies next to this joint.
pub fn Board.touches(self, joint: Size, piece: Size) -> Bool {
  claim result == @is_beside(piece, @joint_spot(joint))

  spot = @joint_spot(joint)
  Direction.all.any(direction => @cover_at(spot.toward(direction))?.piece == piece)
}

// Returns the piece whose tab is next to the worm in this direction.
pub fn Board.tab_toward(self, direction: Direction) -> Size? {
  claim if result is some(piece) { @has_tab_at(piece, @pose.worm.toward(direction)) }
  claim every piece in 0..@page.pieces.size {
    if @has_tab_at(piece, @pose.worm.toward(direction)) { result == piece }
  }

  spot = @pose.worm.toward(direction)
  for at, piece in @page.pieces {
    for part in piece.parts {
      if part.kind is :tab and piece.spot_of(part, @pose.offsets[at]) == spot { return at }
    }
  }

  none
}

// Returns the piece whose tab this action would move, and which way.
fn Board.grip(self, action: Action) -> (Size, Direction)? {
  match action {
    :walk(direction) => (try @tab_toward(direction), direction)
    :pull(direction) => (try @tab_toward(direction.opposite), direction)
    :crawl | :reglue | :hurry => none
  }
}

// Does what's asked, or fails with a Refusal.
pub fn Board.act(edit self, action: Action) -> Deed {
  claim if fails { identical(self, old self) }
  claim identical(@page, old @page)

  // What's reported is what happened, and an action is refused only for a reason that's true.
  claim if succeeds { (old self).leads_to(@pose, action, result) }
  claim if fails Refusal(refusal) { @has_reason(action, refusal) }

  // A tab that's moved along its slot always drives its own piece, unless there's a jam or the worm
  // would have nowhere to stand.
  claim every piece in 0..@page.pieces.size {
    if (old self).grips_along_slot(action, piece) {
      (succeeds and result is :slid(driver, _) and driver == piece)
        or (fails Refusal(:jammed(driver, _)) and driver == piece)
        or fails Refusal(:no_footing(_, _))
    }
  }

  if @grip(action) is some((driver, direction)) { return @drive(driver, direction) }
  match action {
    :walk(direction) => @walk(direction)
    :pull(_) => fail Refusal.no_tab
    :crawl => @crawl()
    :reglue => @reglue()
    :hurry => @hurry()
  }
}

// What Board.act reports.
pub type Outcome = did(Deed) | refused(Refusal)

// Returns the board that Board.act leaves, and what it reports. Claims and tests use this, since a
// claim can't call a function that edits.
pub fn attempt(take board: Board, action: Action) -> (Board, Outcome) {
  outcome: Outcome = :did(board.act(action)) catch refusal { :refused(refusal) }
  (board, outcome)
}

fn Board.walk(edit self, direction: Direction) -> Deed {
  target = @pose.worm.toward(direction)
  if not can_stand(@page, @pose.offsets, target) { fail Refusal.no_way(target) }
  @pose.worm = target
  :walked
}

fn Board.crawl(edit self) -> Deed {
  target = Spot { ..@pose.worm, side: @pose.worm.side.other }
  for spot in [@pose.worm, target] {
    if @page.terrain_at(spot) is not :hole { fail Refusal.no_hole }
    if @cover_at(spot) is some(cover) { fail Refusal.hole_covered(cover.piece, spot) }
  }

  @pose.worm = target
  :crawled
}

fn Board.hurry(edit self) -> Deed {
  start = @page.start
  if @pose.worm == start { fail Refusal.already_at_start }
  if not can_stand(@page, @pose.offsets, start) { fail Refusal.no_way(start) }
  if @page.dead_ends.has(@pose.arrangement()) { fail Refusal.dead_end }
  @pose.worm = start
  :hurried
}

fn Board.reglue(edit self) -> Deed {
  joint = @loose_joint_underfoot() else fail Refusal.no_loose_joint
  if @pose.fixings[joint] is :glued {
    @pose.fixings[joint] = :unglued
    @pose.glue += 1
    return :peeled(joint)
  }

  if @pose.glue == 0 { fail Refusal.no_glue }
  link = @page.joints[joint].link
  for piece in [link.first, link.second] {
    if not @touches(joint, piece) { fail Refusal.out_of_reach(piece) }
  }

  @pose.fixings[joint] = :glued
  @pose.glue -= 1
  :glued(joint)
}

// Moves a tab and the worm one step together. A worm that stands on the tab's own piece is carried
// along by this.
fn Board.drive(edit self, driver: Size, direction: Direction) -> Deed {
  if @page.pieces[driver].axis != direction.axis { fail Refusal.across_slot(driver) }

  motion = mechanism.slide(@page, @pose.offsets, @pose.fixings, driver, direction.step) catch jam {
    fail Refusal.jammed(driver, jam)
  }

  target = @pose.worm.toward(direction)
  if not can_stand(@page, motion.offsets, target) { fail Refusal.no_footing(target, motion.steps) }
  @pose = Pose { ..@pose, offsets: motion.offsets, worm: target }
  :slid(driver, motion.steps)
}
