// Each link's latest retest, which stays in sight beside the cues while it's played.
import ../history { DrillResult }
import ../rules/trick { Trick }
import ./results { Standing }

// The results are newest first.
pub view Retests(results: List<DrillResult>, trick: Trick) {
  <section class="panel retests" aria-label="Retests">
    <h2 class="eyebrow">"Did the drill work?"</h2>
    <ul>
      for at, shown in results key at {
        if results[..at].any(newer => newer.step == shown.step) { continue }
        step = trick.steps.get(shown.step) else continue
        <li><b>{step.label}</b> " " <Standing comparison={shown.comparison}/></li>
      }
    </ul>
  </section>
}
