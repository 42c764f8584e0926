// A trick is a list of presses and releases. Each but the first is timed from an earlier one.
import json { Json }
import ./frames { FrameWindow, Rate, longest_wait }

pub const most_steps = 24

pub type Edge = press | release
Edge is Json

// The code names the physical key, and the name is what's printed on it.
pub data Key { code: Text, name: Text }
Key is Json

// Ties a step to the earlier step that it's timed from, by that step's position.
pub data Link { reference: Size, window: FrameWindow }
Link is Json

// Only a trick's first step has no link.
pub data Step { label: Text, key: Key, edge: Edge, link: Link? = none }
Step is Json

pub data Trick { name: Text, rate: Rate, steps: List<Step> } where are_playable(steps)
Trick is Json

pub fn are_playable(steps: [Step]) -> Bool {
  2 <= steps.size <= most_steps
    and every at in 0..steps.size { is_linked_back(steps, at) and has_its_press(steps, at) }
}

fn is_linked_back(steps: [Step], at: Size) -> Bool {
  link = steps[at].link else return at == 0
  link.reference < at and link.window.latest <= longest_wait
}

// A key can only be released after it's pressed. Two presses in a row are fine, and mean that it
// doesn't matter when the key is let go between them.
pub fn has_its_press(steps: [Step], at: Size) -> Bool {
  if steps[at].edge == :press { return true }
  before = last_use_of_key(steps, at) else return false
  steps[before].edge == :press
}

// The position of the last step before this one that has the same key.
pub fn last_use_of_key(steps: [Step], at: Size) -> Size? {
  steps[..at].find_last_where(step => step.key.code == steps[at].key.code)
}

// Each key that the trick uses, in the order of its first use.
pub fn Trick.keys(self) -> List<Key> {
  var found = List<Key>()
  for step in @steps {
    if not found.any(key => key.code == step.key.code) { found.push(step.key) }
  }

  found
}

pub fn Trick.has_key(self, code: Str) -> Bool { @steps.any(step => step.key.code == code) }

pub fn Trick.window_of(self, step: Size) -> FrameWindow {
  (@steps[step].link else panic("only the first step has no link")).window
}
