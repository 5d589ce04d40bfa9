// A page in play: where its pieces and the worm are, and what the worm can do there.
import ./linkage { Step }
import ./mechanism { Jam, covers, is_clear, is_forced, is_moved_by, is_real }
import ./page { Cover, Direction, Fixing, Offset, Page, Spot }

// All that can change on a page.
pub data Pose { offsets: List<Offset>, fixings: List<Fixing>, worm: Spot }

pub type Action =
  | walk(Direction)  // Walking into a tab pushes it.
  | pull(Direction)  // Steps this way, and drags the tab that's on the opposite side.
  | crawl

pub type Deed = walked | crawled | slid(driver: Size, steps: List<Step>)

pub type Refusal =
  | no_way(Spot)
  | no_tab
  | no_hole
  | hole_covered(piece: Size, spot: Spot)
  | across_slot(piece: Size)
  | jammed(driver: Size, jam: Jam)
  // The pieces could move by these steps, but the worm would have nowhere to stand.
  | no_footing(spot: Spot, steps: List<Step>)

pub type Board { pub readonly page: Frozen<Page>, pub readonly pose: Pose }
  claim @pose.fixings.size == @page.joints.size
  // No piece overlaps anything or leaves its slot.
  claim is_clear(@page, @pose.offsets)
  // The worm is never crushed, or left with nothing underfoot.
  claim is_safe(@page, @pose.offsets, @pose.worm)

spec fn is_safe(page: Page, offsets: [Offset], spot: Spot) -> Bool {
  offsets.size == page.pieces.size
    and (page.terrain_at(spot).has_footing
      or any i in 0..offsets.size { covers(page.pieces[i], offsets[i], spot) })
    and every i in 0..offsets.size {
      every part in page.pieces[i].parts {
        part.kind.has_footing or page.pieces[i].spot_of(part, offsets[i]) != spot
      }
    }
}

fn can_stand(page: Page, offsets: [Offset], spot: Spot) -> Bool {
  require offsets.size == page.pieces.size
  claim result == is_safe(page, offsets, spot)

  var has_footing = page.terrain_at(spot).has_footing
  for at, piece in page.pieces {
    for part in piece.parts {
      if piece.spot_of(part, offsets[at]) != spot { continue }
      if not part.kind.has_footing { return false }
      has_footing = true
    }
  }

  has_footing
}

pub fn Board.new(take page: Page) -> Board {
  offsets: List<Offset> = List.filled(page.pieces.size, 0)
  if not mechanism.is_laid_out(page, offsets) or not can_stand(page, offsets, page.start) {
    panic("a page starts with something out of place")
  }

  pose = Pose { offsets, fixings: page.joints.map(joint => joint.starts_as), worm: page.start }
  Board { page: Frozen.of(page), pose }
}

pub fn Board.is_finished(self) -> Bool { @pose.worm == @page.goal }

pub fn Board.cover_at(self, spot: Spot) -> Cover? { @page.cover_at(@pose.offsets, spot) }

// Returns where this joint is now. A flap travels with its piece.
pub fn Board.joint_spot(self, index: Size) -> Spot {
  joint = @page.joints[index]
  spot = Spot { side: :back, x: joint.x, y: joint.y }
  if joint.link.reverses { return spot }
  spot.moved(@page.pieces[joint.link.first].axis, @pose.offsets[joint.link.first])
}

// Returns the piece whose tab is next to the worm in this direction.
pub fn Board.tab_toward(self, direction: Direction) -> Size? {
  cover = try @cover_at(@pose.worm.toward(direction))
  if cover.kind is :tab { cover.piece } else { none }
}

// Does what's asked, or fails with a Refusal.
pub fn Board.act(edit self, action: Action) -> Deed {
  claim if fails { identical(self, old self) }
  claim identical(@page, old @page)

  // Pieces move only when a tab does, and then just as the joints demand.
  claim if succeeds {
    if result is :slid(driver, steps) {
      action is :walk(direction) | :pull(direction)
        and is_forced(@page, @pose.fixings, driver, direction.step, steps)
        and is_moved_by(old @pose.offsets, steps, @pose.offsets)
    } else {
      @pose.offsets == old @pose.offsets
    }
  }

  claim if fails Refusal(:jammed(driver, jam)) {
    action is :walk(direction) | :pull(direction)
      and is_real(jam, @page, @pose.offsets, @pose.fixings, driver, direction.step)
  }

  match action {
    :walk(direction) if @tab_toward(direction) is some(driver) => @drive(driver, direction)
    :walk(direction) => @walk(direction)
    :pull(direction) => @drive(@tab_toward(direction.opposite) else fail Refusal.no_tab, direction)
    :crawl => @crawl()
  }
}

fn Board.walk(edit self, direction: Direction) -> Deed {
  target = @pose.worm.toward(direction)
  if not can_stand(@page, @pose.offsets, target) { fail Refusal.no_way(target) }
  @pose.worm = target
  :walked
}

fn Board.crawl(edit self) -> Deed {
  target = Spot { ..@pose.worm, side: @pose.worm.side.other }
  for spot in [@pose.worm, target] {
    if @page.terrain_at(spot) is not :hole { fail Refusal.no_hole }
    if @cover_at(spot) is some(cover) { fail Refusal.hole_covered(cover.piece, spot) }
  }

  @pose.worm = target
  :crawled
}

// Moves a tab and the worm one step together. A worm that stands on the tab's own piece is carried
// along by this.
fn Board.drive(edit self, driver: Size, direction: Direction) -> Deed {
  if @page.pieces[driver].axis != direction.axis { fail Refusal.across_slot(driver) }

  motion = mechanism.slide(@page, @pose.offsets, @pose.fixings, driver, direction.step) catch jam {
    fail Refusal.jammed(driver, jam)
  }

  target = @pose.worm.toward(direction)
  if not can_stand(@page, motion.offsets, target) { fail Refusal.no_footing(target, motion.steps) }
  @pose = Pose { ..@pose, offsets: motion.offsets, worm: target }
  :slid(driver, motion.steps)
}
