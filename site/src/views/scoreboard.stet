// The success rates for the real trick.
import ../history
import ../rules/fresh_start { recent_count }
import ../rules/record { Score }

const attempts_per_bar = 10
const most_bars = 24

pub view Scoreboard() {
  <section class="panel" aria-label="The real trick">
    <h2 class="eyebrow">"The real trick"</h2>
    <dl>
      <Rate label="Last {recent_count}" score={history.recent.score()}/>
      <Rate label="All time" score={history.all_time.score()}/>
      <div>
        <dt>"Best streak"</dt>
        <dd class="figure">"{history.all_time.best_streak()}"</dd>
        <dd>"in a row"</dd>
      </div>
    </dl>
    if history.all_time.attempts.size > attempts_per_bar { <Progress/> }
    <p class="note uncounted">
      "Only attempts at the whole trick with its true windows count"
      if history.has_slowed { ", and only at 100% speed." } else { "." }
      if history.uncounted > 0 { " That leaves out {history.uncounted.with_commas()}." }
    </p>
  </section>
}

view Rate(label: Str, score: Score) {
  <div>
    <dt>{label}</dt>
    <dd class="figure">{score.percent().map(percent => "{percent}%") else "–"}</dd>
    <dd>"{score.landed.with_commas()} of {score.made.with_commas()}"</dd>
  </div>
}

// Each bar takes in more attempts as they pile up, so that the whole history always fits.
view Progress() {
  live per_bar =
    attempts_per_bar * history.all_time.attempts.size.ceil_div(attempts_per_bar * most_bars)

  <figure>
    <ol class="bars">
      for at, score in history.all_time.scores_by(max(@per_bar, 1)) key at {
        words = "{score.landed} of {score.made} landed"
        <li class.partial={score.made < @per_bar} aria-label={words} data-tip={words} tabindex="0">
          <div style.height="{score.percent() else 0}%"></div>
        </li>
      }
    </ol>
    <figcaption class="note">"Share landed in each {@per_bar} attempts, oldest first"</figcaption>
  </figure>
}
