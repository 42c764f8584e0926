// Proves a rule about a whole run of calls to a session. The page calls none of this.
part of session

// The calls that can be made, in any order. The trick and the plan may change at any moment.
pub type Call = hear(Stroke, Trick, Plan) | end_before(Stroke) | time_out(Micros) | forget_presses

// Whether a step of an attempt has this stroke's key, edge and moment.
spec fn is_used_at(at: Size, stroke: Stroke, trick: Trick, began: Int, attempt: Attempt) -> Bool {
  trick.steps[at].key.code == stroke.code
    and trick.steps[at].edge == stroke.edge
    and attempt.times[at] == stroke.at - began
}

spec fn is_used_in(stroke: Stroke, trick: Trick, began: Int, attempt: Attempt) -> Bool {
  any at in 0..min(trick.steps.size, attempt.times.size) {
    is_used_at(at, stroke, trick, began, attempt)
  }
}

// A spare press that the attempt may give up is in both places, but only one will keep it.
spec fn Session.copies_of(self, stroke: Stroke) -> Int {
  Int(@spare.has(stroke)) + Int(
    @run is some(run) and any at in 0..run.trick.steps.size {
      is_used_at(at, stroke, run.trick, run.began, run.attempt)
        and not (@spare.has(stroke) and run.is_late_in_chord(stroke, at))
    }
  )
}

// A stroke that's heard once is in one attempt at most, and one that's never heard is in none.
pub fn no_stroke_is_used_twice(watched: Stroke, calls: [Call]) -> ProofOnly<Bool> {
  claim result

  var session = Session()
  spec var times_heard = 0
  spec var attempts_using_it = 0
  for call in calls {
    invariant attempts_using_it + session.copies_of(watched) <= times_heard

    before = copy session.run
    match call {
      :hear(stroke, trick, plan) => {
        spec times_heard += Int(stroke == watched)
        if session.hear(stroke, trick, plan) is some(ended) {
          spec attempts_using_it += Int(
            is_used_in(watched, before?.trick else trick, before?.began else stroke.at, ended)
          )
        }
      }
      :end_before(stroke) => if session.end_before(stroke) is some(ended) and before is some(run) {
        spec attempts_using_it += Int(is_used_in(watched, run.trick, run.began, ended))
      }
      :time_out(now) => if session.time_out(now) is some(ended) and before is some(run) {
        spec attempts_using_it += Int(is_used_in(watched, run.trick, run.began, ended))
      }
      :forget_presses => session.forget_presses()
    }
  }

  proof_only(attempts_using_it <= times_heard)
}
