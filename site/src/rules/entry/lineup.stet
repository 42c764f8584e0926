// Tells a trick's inputs apart, and so which attempts were made with the ones that it has now.
part of entry

// Which input a step is. Its id stays with it when it's moved, or given a new name or key.
pub data Identity { id: Int, edge: Edge }
Identity is Json

// A trick's inputs, in their order.
pub type Lineup = List<Identity>

pub fn Entry.identity(self, at: Size) -> Identity {
  claim result.edge == @trick.steps[at].edge and result.id == (@input_ids.get(at) else at)

  Identity {
    id: if @input_ids.is_empty() { at } else { @input_ids[at] },
    edge: @trick.steps[at].edge,
  }
}

pub fn Entry.lineup(self) -> Lineup { List.filled_by(@trick.steps.size, at => @identity(at)) }

// Whether an attempt was made with the inputs that the trick has now. One that was saved without
// its lineup is taken as made with the first.
pub fn Entry.has_inputs(self, made_with: Lineup?) -> Bool {
  claim if made_with is some(lineup) { result == (lineup == @lineup()) }
  claim if made_with is none and @first_lineup.is_empty() { result }

  if made_with is some(lineup) {
    return lineup.size == @trick.steps.size and @agrees_with(lineup)
  }

  @trick.steps.size <= @first_size() and @agrees_with(@first_lineup)
}

// The most inputs that an attempt with no lineup can have had. An earlier version could add inputs
// without noting them in `first_lineup`, and recorded no saves. So until a save is recorded, all of
// the present inputs are among the first.
fn Entry.first_size(self) -> Size {
  if @earlier.is_empty() { max(@first_lineup.size, @trick.steps.size) } else { @first_lineup.size }
}

fn Entry.whole_first_lineup(self) -> Lineup {
  List.filled_by(@first_size(), at => @first_lineup.get(at) else @identity(at))
}

fn Entry.agrees_with(self, lineup: Lineup) -> Bool {
  every at in 0..min(lineup.size, @trick.steps.size) { lineup[at] == @identity(at) }
}

// Whether an attempt belongs in a trick's rates and diagnosis.
pub spec fn Entry.counts(self, played: Plan, made_with: Lineup?) -> Bool {
  @has_inputs(made_with) and is_real(played, @trick)
}
