// What a trick asks of the player, whatever it and its inputs are called.
import json { Json }
import ./frames { Rate }
import ./trick { Edge, Link, Trick }

pub data Move { code: Text, edge: Edge, link: Link? }
Move is Json

pub data Shape { rate: Rate, moves: List<Move> }
Shape is Json

pub fn shape_of(trick: Trick) -> Shape {
  moves = trick.steps.map(step => Move { code: step.key.code, edge: step.edge, link: step.link })
  Shape { rate: trick.rate, moves }
}

// Two tricks have one shape just if they have the same keys, presses and releases, order, links and
// frame rate.
pub proof fn only_names_are_left_out(a: Trick, b: Trick) {
  claim (shape_of(a) == shape_of(b))
    == (a.rate == b.rate and a.steps.size == b.steps.size and every at, step in a.steps {
      step.key.code == b.steps[at].key.code
        and step.edge == b.steps[at].edge
        and step.link == b.steps[at].link
    })
}
