// A row for each link, with a plot of its recent inputs and what they add up to.
import fields
import extra/data_table
import ../history
import ../library
import ../rules/frames { Fine }
import ../rules/fresh_start { recent_count }
import ../rules/record { Record }
import ../wording
import ./ladder
import ./spread { Spread }

// The table sorts the links by `order`, which is text so that its column is aligned as words are.
data Row { step: Int, order: Text, bias: Fine?, scatter: Fine?, cost: Int }
Row is fields.Fields

// `own` has the attempts that each step's link goes by.
fn rows_of(own: [Record]) -> List<Row> {
  List.filled_by(own.size - 1, before => {
    step = before + 1
    record = own[step]
    found = record.timing(step)
    Row {
      step,
      order: step.zero_pad(2),
      bias: found?.bias,
      scatter: found?.scatter,
      cost: record.cost(step),
    }
  })
}

pub view Links() {
  live columns = [
    data_table.column("order", "Link"),
    data_table.column(
      "plot",
      "← Early · Late →",
      sortable: false,
      cell_class: "plot-cell",
      has_data: false,
    ),
    data_table.column("bias", "Bias", numeric: true),
    data_table.column("scatter", "Scatter", numeric: true),
    data_table.column("cost", "Cost", numeric: true),
    data_table.actions_column("Practice", width: 72),
  ]
  live rows = rows_of(history.own)
  live table = data_table.table(@rows, row => "{row.step}", @columns, default_sort: "order")
  live weakest = history.weakest

  <section class="panel links" aria-label="Links">
    <data_table.Table table={@table} label="Your recent timing on each link">
      view cell(row, field) {
        step = library.trick.steps.get(row.step) else return
        link = step.link else return
        record = history.own.get(row.step) else return
        match field {
          "order" => <div class="link-name" class.weakest={@weakest == row.step}>
            <b>{step.label}</b>
            " "
            <small>{wording.link(library.trick, link)}</small>
          </div>
          "plot" => <Spread
            offsets={record.offsets(row.step)}
            window={link.window}
            bias={row.bias}
          />
          "bias" => <span class="amount {wording.bias_tone(row.bias else 0)}">
            {row.bias.map(bias => wording.bias(bias)) else "–"}
          </span>
          "scatter" => <span class="amount">
            {row.scatter.map(scatter => "±{wording.tenths(scatter)}") else "–"}
          </span>
          "cost" => <span class="amount" class.weakest={@weakest == row.step}>
            "{row.cost} of {record.attempts.size}"
            if history.restarted.has(row.step) { " " <small>"since its drill"</small> }
          </span>
          else => <button
            class="small"
            aria-label="Drill {step.label}"
            on.click={ladder.start_drill(row.step)}
          >
            "Drill"
          </button>
        }
      }
    </data_table.Table>
    <p class="note">
      "Your last {recent_count} real attempts, in frames, with the newest dot lowest. "
      <b>"Bias"</b> " is how far your typical input is from the middle of its window. "
      <b>"Scatter"</b> " is how close to that four in five land. "
      <b>"Cost"</b> " is the attempts that the link failed."
    </p>
  </section>
}
