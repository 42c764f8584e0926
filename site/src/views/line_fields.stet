// One input of a draft, laid out as a sentence: "Jump, press X, 26 to 34 frames after Run".
import icons { Icon }
import ../keyboard
import ../rules/draft { Line }
import ../rules/trick { Edge, Key }

pub view LineFields(
  edit line: Line,
  earlier: List<Line>,
  is_listening: Bool,
  is_at_fault: Bool,
  on.listen: Bool,
  on.choose: Key,
  on.remove,
) {
  live which = "input {earlier.size + 1}"

  <div class="line" class.at-fault={is_at_fault}>
    <input
      class="label"
      aria-label="Name of {@which}"
      placeholder="Name of {@which}"
      maxlength="24"
      value={edit @line.label}
    />
    <select
      aria-label="Press or release for {@which}"
      value={@line.edge}
      on.change={@line.set_edge(value)}
    >
      for edge in Edge.all { <option value={edge.name}>{edge.name}</option> }
    </select>
    <button
      type="button"
      class="choose"
      aria-label="Key for {@which}"
      aria-pressed={is_listening}
      on.click={on.listen(not is_listening)}
    >
      if is_listening { "…" } else { {@line.button?.name else "Set key"} }
    </button>
    if earlier.is_empty() {
      <span class="when muted">"starts the trick"</span>
    } else {
      <span class="when">
        <input
          inputmode="numeric"
          aria-label="First frame for {@which}"
          value={edit @line.earliest}
        />
        "to"
        <input inputmode="numeric" aria-label="Last frame for {@which}" value={edit @line.latest}/>
        "frames after"
        <select aria-label="Reference for {@which}" value={edit @line.reference}>
          for at, other in earlier {
            <option value="{other.id}">"{at + 1}. {other.title()}"</option>
          }
        </select>
      </span>
    }
    <button type="button" class="ghost icon" aria-label="Remove {@which}" on.click={on.remove()}>
      <Icon name={icons.x}/>
    </button>
    if is_listening {
      <div class="listening">
        "Press a key or a controller's button, or pick one:"
        for key in keyboard.common key key.code {
          <button type="button" class="small" on.click={on.choose(key)}>{key.name}</button>
        }
      </div>
    }
  </div>
}
