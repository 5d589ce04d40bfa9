// Works out how a pull spreads through linked pieces. This module knows nothing about where the
// pieces are, or what may be in their way.

// How far a piece moves along its slot in one pull.
pub type Step = Int where -1 <= it <= 1

// Makes two pieces move together, or in opposite directions if it `reverses`.
pub data Link { first: Size, second: Size, reverses: Bool }

pub data Spread {
  // The step that the pull forces on each piece, as far as it got.
  steps: List<Step>,
  // The position of a link whose pieces are already forced to move in ways that it forbids.
  conflict: Size?,
}

pub spec fn obeys(steps: [Step], link: Link) -> Bool {
  link.first < steps.size
    and link.second < steps.size
    and steps[link.second] == if link.reverses { -steps[link.first] } else { steps[link.first] }
}

// Whether `steps` is one way to move the driver by `step` without tearing a link.
pub spec fn is_motion(steps: [Step], count: Size, links: [Link], driver: Size, step: Step) -> Bool {
  driver < count
    and steps.size == count
    and steps[driver] == step
    and every link in links { obeys(steps, link) }
}

// Whether every piece that moves in `steps` moves the same way in `other`.
pub spec fn is_part_of(steps: [Step], other: [Step]) -> Bool {
  steps.size == other.size and every i in 0..steps.size { steps[i] == 0 or steps[i] == other[i] }
}

// Whether this link moves in `steps`, with both of its pieces going the way that it demands.
pub spec fn carries(steps: [Step], link: Link) -> Bool {
  obeys(steps, link) and steps[link.first] != 0
}

// Whether both of this link's pieces move in `steps`, in ways that it forbids.
pub spec fn is_torn(steps: [Step], link: Link) -> Bool {
  link.first < steps.size
    and link.second < steps.size
    and steps[link.first] != 0
    and steps[link.second] != 0
    and not obeys(steps, link)
}

// Whether each step in `steps` follows from the driver's, by just the links that carry the pull.
// Unlike being part of every motion, this still says something if there's no way to move.
pub spec fn comes_from_driver(steps: [Step], links: [Link], driver: Size, step: Step) -> Bool {
  every other: List<Step> {
    if other.size == steps.size
        and driver < other.size
        and other[driver] == step
        and every link in links { not carries(steps, link) or obeys(other, link) } {
      is_part_of(steps, other)
    }
  }
}

fn Link.pass_on(self, step: Step) -> Step {
  if @reverses { -step } else { step }
}

// Moves the piece `driver`, out of `count` pieces, by `step`, and follows the links from there.
pub fn spread(count: Size, links: [Link], driver: Size, step: Step) -> Spread {
  require driver < count and step != 0
  require links.all(link => link.first < count and link.second < count)
  claim terminates
  claim result.steps.size == count and result.steps[driver] == step
  claim if result.conflict is none { is_motion(result.steps, count, links, driver, step) }
  claim if result.conflict is some(at) { at < links.size and is_torn(result.steps, links[at]) }
  claim comes_from_driver(result.steps, links, driver, step)

  // No piece moves unless it has to, and a conflict is reported only if there's no way to move.
  claim every other: List<Step> {
    if is_motion(other, count, links, driver, step) {
      result.conflict is none and is_part_of(result.steps, other)
    }
  }

  var steps: List<Step> = List.filled(count, 0)
  steps[driver] = step
  loop {
    // Each step that's been filled in was forced, so any way of moving has to agree with it.
    invariant every other: List<Step> {
      if is_motion(other, count, links, driver, step) { is_part_of(steps, other) }
    }

    // A link that carries the pull goes on doing so, since a step is never changed once it's set.
    invariant comes_from_driver(steps, links, driver, step)
    decreases steps.count(each => each == 0)

    strained = links.find_where(link => steps[link.second] != link.pass_on(steps[link.first]))
    at = strained else return Spread { steps, conflict: none }
    link = links[at]
    if steps[link.second] == 0 {
      steps[link.second] = link.pass_on(steps[link.first])
    } else if steps[link.first] == 0 {
      steps[link.first] = link.pass_on(steps[link.second])
    } else {
      return Spread { steps, conflict: at }
    }
  }
}
