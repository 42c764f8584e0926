// What came of each drill that was passed, newest first.
import fields
import locale
import extra/data_table { Query }
import ../history { DrillResult }
import ../rules/retest { Comparison, Figures, retest_size }
import ../rules/timing { fewest_inputs, is_negligible }
import ../rules/trick { Trick }
import ../wording
import ./spread { Spread }

data Row { at: Int }
Row is fields.Fields

pub view Results(results: List<DrillResult>, trick: Trick) {
  live columns = [
    ("drill", "Drill"), ("before", "Before"), ("after", "After"), ("result", "Result"),
  ]
    .map(((field, label)) => data_table.column(field, label, sortable: false, has_data: false))
    .list()
  live rows = List.filled_by(results.size, at => Row { at })
  live table =
    data_table.table(@rows, row => "{row.at}", @columns, Query { page_size: results.size })

  <section class="panel drill-results" aria-label="Drill results">
    <h2 class="eyebrow">"Drill results"</h2>
    if results.first() is some(newest) { <Plots of={newest} trick={trick}/> }
    <data_table.Table table={@table} label="Each passed drill, newest first">
      view cell(row, field) {
        shown = results.get(row.at) else return
        step = trick.steps.get(shown.step) else return
        match field {
          "drill" => <div class="pair">
            <b>{step.label}</b>
            " "
            <small>
              "{locale.moment_date(shown.date)} · took {shown.attempts.with_noun("attempt", "attempts")}"
            </small>
          </div>
          "before" => <Summary figures={shown.comparison.before}/>
          "after" => <Summary figures={shown.comparison.after}/>
          else => <Standing comparison={shown.comparison}/>
        }
      }
    </data_table.Table>
    <p class="note">
      <b>"Before"</b> " is what the link's figures went by when its drill began. "
      <b>"After"</b> " is the retest, your next {retest_size} real attempts. "
      "Each gives its failures, bias and scatter, in the attempts that got as far as the link. "
      <b>"Better"</b> " means that its share of failures has at least halved."
    </p>
  </section>
}

view Plots(of: DrillResult, trick: Trick) {
  step = trick.steps.get(of.step) else return
  window = (step.link else return).window

  <figure>
    <figcaption><b>{step.label}</b> " " <small>"← Early · Late →"</small></figcaption>
    for (label, figures) in [("Before", of.comparison.before), ("After", of.comparison.after)]
        key label {
      <div class="plot" role="group" aria-label={label}>
        <span>{label}</span>
        <Spread offsets={figures.offsets} window={window} bias={figures.timing?.bias}/>
      </div>
    }
  </figure>
}

view Summary(figures: Figures) {
  <div class="pair">
    <span>"{figures.failed} of {figures.made} failed"</span>
    " "
    <small>
      if figures.timing is some(found) {
        bias = if is_negligible(found.bias) { "no bias" } else { wording.bias(found.bias) }
        "{bias}, ±{wording.tenths(found.scatter)}"
      } else {
        "bias needs {fewest_inputs} inputs"
      }
    </small>
  </div>
}

// A retest's progress, or else its verdict.
pub view Standing(comparison: Comparison) {
  match comparison.standing {
    :under_way => <span class="badge primary">
      "Retest: {comparison.after.made} of {retest_size}"
    </span>
    :cut_short => <span class="badge">"Cut short"</span>
    :too_few => <span class="badge">"Too few to compare"</span>
    :better => <span class="badge success">"Better"</span>
    :no_clear_gain => <span class="badge warning">"No clear gain"</span>
  }
}
