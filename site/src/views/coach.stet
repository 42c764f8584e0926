// Names the link that fails most often, and says why it fails.
import ../history
import ../library
import ../rules/advice { advise }
import ../rules/frames { FrameWindow }
import ../rules/timing { Timing, fewest_inputs }
import ../wording
import ./ladder

pub view Coach() {
  live made = history.recent.attempts.size

  <section class="panel coach" aria-label="Weakest link">
    <h2 class="eyebrow">"Weakest link"</h2>
    if history.weakest is some(step) {
      <Diagnosis step={step}/>
    } else if not history.restarted.is_empty() {
      <NoneSinceDrills/>
    } else if @made < fewest_inputs {
      <h3>"{(fewest_inputs - @made).with_noun("attempt", "attempts")} to go"</h3>
      <ol class="how">
        <li>
          <b>"Play the trick."</b>
          " Each input is timed from its own earlier input, so one slip is blamed once."
        </li>
        <li><b>"See what sinks it,"</b> " and whether that's a steady bias or scatter."</li>
        <li><b>"Drill that link"</b> " in a wide window that shrinks to the true one."</li>
      </ol>
    } else {
      <h3>"There isn't one"</h3>
      <p>"You landed every one of your last {@made} attempts."</p>
    }
  </section>
}

// Some recent attempts may have failed, on a link that has had a fresh start since.
view NoneSinceDrills() {
  live waiting = history.restarted.filter(step => not history.tallies[step].has_enough())

  if @waiting.is_empty() {
    <h3>"There isn't one"</h3>
    <p>"No link has failed lately, if each is only judged on what came after its drill."</p>
  } else {
    <h3>"None yet"</h3>
    if history.tallies[1..].any(tally => tally.has_enough()) {
      <p>"No link that has {fewest_inputs} or more attempts has failed in them."</p>
    } else {
      <p>"No link has {fewest_inputs} attempts to go by."</p>
    }
    for step in @waiting {
      label = (library.trick.steps.get(step) else continue).label
      made = (history.tallies.get(step) else continue).made
      <p class="toll">
        "{label} has had {made.with_noun("attempt", "attempts")} since its drill, and needs {fewest_inputs}."
      </p>
    }
  }
}

view Diagnosis(step: Size) {
  record = history.own.get(step) else return
  weakest = library.trick.steps.get(step) else return
  window = (weakest.link else return).window
  cost = record.cost(step)
  found = record.timing(step)
  made = record.attempts.size
  among = if history.restarted.has(step) {
    "{made} attempts since its drill"
  } else {
    "last {made} attempts"
  }

  <h3>{weakest.label}</h3>
  <p class="toll">
    "It failed {cost} of your {among}, and was the only fault in {record.sole_cost(step)}."
  </p>
  if found is some(habits) {
    absent = cost - habits.lost_to_bias - habits.lost_to_scatter
    <ul class="causes" aria-label="Why it failed">
      <Cause label="Bias" count={habits.lost_to_bias} total={cost}/>
      <Cause label="Scatter" count={habits.lost_to_scatter} total={cost}/>
      if absent > 0 { <Cause label="Never came" count={absent} total={cost}/> }
    </ul>
    <p class="advice">{advice_text(habits, absent, window)}</p>
  } else {
    <p class="advice">"It has come too few times to tell bias from scatter."</p>
  }
  <button class="primary" on.click={ladder.start_drill(step)}>"Drill this link"</button>
}

view Cause(label: Str, count: Int, total: Int) {
  <li>
    <span>{label}</span>
    " "
    <div class="share"><div style.width="{100 * count / max(total, 1)}%"></div></div>
    <b>"{count}"</b>
  </li>
}

fn advice_text(habits: Timing, absent: Int, window: FrameWindow) -> Text {
  (way, remedy) = if habits.bias < 0 { ("early", "later") } else { ("late", "sooner") }
  bias = "{wording.tenths(habits.bias)} frames {way}"
  scatter = "scatter by ±{wording.tenths(habits.scatter)} frames and the window allows "
    + "±{wording.tenths(window.room())}"
  match advise(habits, absent, window) {
    :learn_order =>
      "Most often it's left out, or is over half a second late. Learn its place in the order."
    :change_aim => "You're steadily {bias}. Go a little {remedy} than feels right."
    :change_aim_and_rhythm =>
      "You're typically {bias}. Go {remedy} than feels right. You also {scatter}."
    :change_rhythm => "You {scatter}. Work on an even rhythm before you change your aim."
    :carry_on => "You're usually steady enough. These were occasional slips."
  }
}
