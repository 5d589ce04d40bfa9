// What each deed and each refusal has to mean. Board.act is proved to keep to this, and none of it
// runs.
part of board

spec fn Board.is_covered_by(self, piece: Size, spot: Spot) -> Bool {
  piece < @page.pieces.size and covers(@page.pieces[piece], @pose.offsets[piece], spot)
}

spec fn Board.is_beside(self, piece: Size, spot: Spot) -> Bool {
  any direction in Direction.all { @is_covered_by(piece, spot.toward(direction)) }
}

spec fn Board.has_tab_at(self, piece: Size, spot: Spot) -> Bool {
  piece < @page.pieces.size and any part in @page.pieces[piece].parts {
    part.kind is :tab and @page.pieces[piece].spot_of(part, @pose.offsets[piece]) == spot
  }
}

// Whether this action walks into this piece's tab, or backs away from it with a pull.
spec fn Board.grips(self, action: Action, piece: Size) -> Bool {
  match action {
    :walk(direction) => @has_tab_at(piece, @pose.worm.toward(direction))
    :pull(direction) => @has_tab_at(piece, @pose.worm.toward(direction.opposite))
    :crawl | :reglue | :hurry => false
  }
}

spec fn Board.grips_along_slot(self, action: Action, piece: Size) -> Bool {
  action is :walk(direction) | :pull(direction)
    and @grips(action, piece)
    and @page.pieces[piece].axis == direction.axis
}

spec fn Board.grips_nothing(self, action: Action) -> Bool {
  every piece in 0..@page.pieces.size { not @grips(action, piece) }
}

// Whether this is the worm's own cell, on either side.
spec fn Board.is_here(self, spot: Spot) -> Bool {
  spot.x == @pose.worm.x and spot.y == @pose.worm.y
}

spec fn Board.is_at_hole(self) -> Bool {
  every side in Side.all { @page.terrain_at(Spot { ..@pose.worm, side }) is :hole }
}

spec fn Board.stands_on(self, joint: Size, fixing: Fixing) -> Bool {
  joint < @page.joints.size and @joint_spot(joint) == @pose.worm and @pose.fixings[joint] == fixing
}

spec fn Board.is_dead_end(self) -> Bool {
  any listed in @page.dead_ends {
    listed.offsets == @pose.offsets and listed.fixings == @pose.fixings
  }
}

// Whether this action may do this deed here, and leaves the page in the pose `after`.
spec fn Board.leads_to(self, after: Pose, action: Action, deed: Deed) -> Bool {
  match deed {
    :walked => action is :walk(direction)
      and @grips_nothing(action)
      and after == Pose { ..@pose, worm: @pose.worm.toward(direction) }
    :crawled => action is :crawl
      and @is_at_hole()
      and @is_here(after.worm)
      and after.worm.side != @pose.worm.side
      and after == Pose { ..@pose, worm: after.worm }
      and every piece in 0..@page.pieces.size {
        not @is_covered_by(piece, @pose.worm) and not @is_covered_by(piece, after.worm)
      }
    :hurried => action is :hurry
      and @pose.worm != @page.start
      and not @is_dead_end()
      and after == Pose { ..@pose, worm: @page.start }
    :peeled(joint) => action is :reglue
      and @stands_on(joint, :glued)
      and after.fixings == @pose.fixings.with_item_at(joint, :unglued)
      and after.glue == @pose.glue + 1
      and after.offsets == @pose.offsets
      and after.worm == @pose.worm
    :glued(joint) => action is :reglue
      and @stands_on(joint, :unglued)
      and @is_beside(@page.joints[joint].link.first, @pose.worm)
      and @is_beside(@page.joints[joint].link.second, @pose.worm)
      and after.fixings == @pose.fixings.with_item_at(joint, :glued)
      and after.glue == @pose.glue - 1
      and after.offsets == @pose.offsets
      and after.worm == @pose.worm
    :slid(driver, steps) => action is :walk(direction) | :pull(direction)
      and @grips_along_slot(action, driver)
      and is_forced(@page, @pose.fixings, driver, direction.step, steps)
      and is_moved_by(@pose.offsets, steps, after.offsets)
      and passes_through_nothing(@page, @pose.offsets, after.offsets)
      and after == Pose { ..@pose, offsets: after.offsets, worm: @pose.worm.toward(direction) }
  }
}

// Whether this refusal gives a true reason why this action can't be taken here.
spec fn Board.has_reason(self, action: Action, refusal: Refusal) -> Bool {
  match refusal {
    :no_way(spot) if action is :hurry =>
      spot == @page.start and not is_safe(@page, @pose.offsets, spot)
    :no_way(spot) => action is :walk(direction)
      and @grips_nothing(action)
      and spot == @pose.worm.toward(direction)
      and not is_safe(@page, @pose.offsets, spot)
    :no_tab => action is :pull(_) and @grips_nothing(action)
    :no_hole => action is :crawl and not @is_at_hole()
    :hole_covered(piece, spot) => action is :crawl
      and @is_here(spot)
      and @page.terrain_at(spot) is :hole
      and @is_covered_by(piece, spot)
    :no_loose_joint => action is :reglue and every joint in 0..@page.joints.size {
      not @stands_on(joint, :glued) and not @stands_on(joint, :unglued)
    }
    :no_glue => action is :reglue
      and @pose.glue == 0
      and any joint in 0..@page.joints.size { @stands_on(joint, :unglued) }
    :out_of_reach(piece) => action is :reglue
      and not @is_beside(piece, @pose.worm)
      and any joint in 0..@page.joints.size {
        link = @page.joints[joint].link
        @stands_on(joint, :unglued) and (piece == link.first or piece == link.second)
      }
    :across_slot(piece) => @grips(action, piece) and not @grips_along_slot(action, piece)
    :jammed(driver, jam) => action is :walk(direction) | :pull(direction)
      and @grips_along_slot(action, driver)
      and is_real(jam, @page, @pose.offsets, @pose.fixings, driver, direction.step)
    :no_footing(spot, steps) => action is :walk(direction) | :pull(direction)
      and spot == @pose.worm.toward(direction)
      and (any driver in 0..@page.pieces.size {
        @grips_along_slot(action, driver)
          and is_forced(@page, @pose.fixings, driver, direction.step, steps)
      })
      and any after: List<Offset> {
        is_moved_by(@pose.offsets, steps, after) and not is_safe(@page, after, spot)
      }
    :already_at_start => action is :hurry and @pose.worm == @page.start
    :dead_end => action is :hurry and @pose.worm != @page.start and @is_dead_end()
  }
}
