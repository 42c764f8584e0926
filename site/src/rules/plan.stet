// A plan says what one attempt asks for: the whole trick, or a part of it for practice.
import json { Json }
import ./frames { Pace, Rate, Speed, pace_at }
import ./trick { Link, Trick }

// An untimed step has to be done, but may come at any time.
pub type Role = left_out | untimed | timed(Link)
Role is Json

// There's a role for each of the trick's steps, at the same position. The rate is always the
// trick's own, so that a slowed attempt can't pass for one at a trick with a lower rate.
pub data Plan { rate: Rate, roles: List<Role>, speed: Speed = :full } where links_point_back(roles)
Plan is Json

// A timed step's reference comes before it, and is part of the plan.
fn links_point_back(roles: [Role]) -> Bool {
  every at in 0..roles.size {
    match roles[at] {
      :timed(link) => link.reference < at and roles[link.reference] != :left_out
      else => true
    }
  }
}

// The whole trick, with its true windows.
pub fn real(trick: Trick) -> Plan {
  claim is_real(result, trick)

  Plan { rate: trick.rate, roles: trick.steps.map(step => true_role(step.link)) }
}

pub fn true_role(link: Link?) -> Role {
  if link is some(found) { :timed(found) } else { :untimed }
}

// Whether a plan asks for all of the trick as it is now, with nothing made easier or harder.
pub fn is_real(plan: Plan, trick: Trick) -> Bool {
  claim result
    == (plan.rate == trick.rate
      and plan.speed == :full
      and plan.roles.size == trick.steps.size
      and every at in 0..trick.steps.size {
        plan.roles[at] != :left_out and plan.link(at) == trick.steps[at].link
      })

  plan.rate == trick.rate
    and plan.speed == :full
    and plan.roles.size == trick.steps.size
    and every at in 0..trick.steps.size { plan.roles[at] == true_role(trick.steps[at].link) }
}

// Whether two tricks have the same frame rate and links, whatever their names and keys.
pub fn share_timings(a: Trick, b: Trick) -> Bool { is_real(real(a), b) }

pub fn Plan.pace(self) -> Pace {
  claim result.units == @rate.units * @speed.percent

  pace_at(@rate, @speed)
}

pub fn Plan.link(self, at: Size) -> Link? {
  claim every link: Link { (result == link) == (@roles[at] == :timed(link)) }

  if @roles[at] is :timed(link) { link } else { none }
}

pub fn Plan.includes(self, at: Size) -> Bool {
  claim result == (@roles[at] is :untimed | :timed(_))

  @roles[at] != :left_out
}

// When a step would come if every link were hit in the middle, in thousandths of a frame. An
// untimed step is put at the start. An i128 can't overflow, however long a plan is.
pub fn Plan.due(self, at: Size) -> i128 {
  require at < @roles.size
  claim never panics
  claim result == sum_of_middles(@roles, at)

  var total: i128 = 0, step = at
  while @link(step) is some(link) {
    // This walks back to an untimed step, and no link on the way adds over 7,200 frames.
    invariant step <= at and 0 <= total <= (at - step) * 7_200_000
    invariant total + sum_of_middles(@roles, step) == sum_of_middles(@roles, at)
    decreases step

    total += link.window.middle()
    step = link.reference
  }

  total
}

spec fn sum_of_middles(roles: [Role], at: Size) -> Int {
  decreases at

  if roles.get(at) is some(:timed(link)) and link.reference < at {
    sum_of_middles(roles, link.reference) + link.window.middle()
  } else {
    0
  }
}

// The step that starts an attempt.
pub fn Plan.opener(self) -> Size? {
  claim match result {
    some(first) => first < @roles.size
      and @includes(first)
      and every at in 0..first { not @includes(at) }
    none => every at in 0..@roles.size { not @includes(at) }
  }

  @roles.find_where(role => role != :left_out)
}

// A step is in the opening chord if its window opens 0 frames after the first input, or after
// another step of that chord. This is its last chance of a hit, counting from the first input.
pub fn Plan.last_frame_in_chord(self, at: Size) -> i128? {
  require at < @roles.size
  decreases at
  claim never panics except ["deep recursion"]
  claim result is not some(frame) or 0 <= frame <= at * 7200

  link = try @link(at)
  if link.window.earliest > 0 { return none }
  before: i128 = if link.reference == @opener() {
    0
  } else {
    try @last_frame_in_chord(link.reference)
  }

  before + link.window.latest
}
