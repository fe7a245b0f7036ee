// The best few jobs side by side, chore by chore.
import fields
import extra/data_table
import widgets/dialog { Dialog }
import ../catalog/jobs { catalog }
import ../plan
import ../rules/chores { Chore, total_hours }
import ../rules/fit { Fit }
import ../rules/hours { figure }
import ../rules/money { price }
import ../rules/obstacles { obstacle }
import ../rules/week { Week }
import ./week_cost { not_priced }

const max_jobs = 4

type Kind = covered | unqualified | not_theirs | chosen | total
data Cell { kind: Kind, text: Text, note: Text? = none }

// There's a cell for each job that's compared.
data Row { label: Text, cells: List<Cell> }
Row is fields.Fields

pub view Comparison(on.close) {
  live fits: List<Fit> = plan.ranked[..min(max_jobs, plan.ranked.size)]
  live weeks = @fits.map(fit => Week.of(catalog, plan.list.chores, fit.occupation))
  live rows = plan.list.chores.map(chore => chore_row(chore, @fits)) + totals(@fits, @weeks)
  live columns = [
    data_table.column("label", "Chore", sortable: false, width: 150, cell_class: "wrap"),
  ] + @fits.map(job_column)
  live table = data_table.table(@rows, row => row.label, @columns, is_paged: false)

  <Dialog class="comparison" aria-labelledby="comparison-heading" on.close={on.close()}>
    <header>
      <h2 id="comparison-heading">"Side by side"</h2>
      <button on.click={on.close()}>"Close"</button>
    </header>
    <data_table.Table
      table={@table}
      label="The hours that each job covers"
      class="pin-first"
      cards={false}
      style.max-height="70vh"
    >
      view cell(row, field) {
        if @fits.find_where(fit => fit.occupation.title == field) is some(at) {
          <span class="cell {row.cells[at].kind.name}">{row.cells[at].text}</span>
          if row.cells[at].note is some(note) { <small class="note">{note}</small> }
        } else {
          {row.label}
        }
      }
    </data_table.Table>
  </Dialog>
}

fn job_column(fit: Fit) -> data_table.Column {
  data_table.column(fit.occupation.title, fit.occupation.title, numeric: true, has_data: false)
}

fn chore_row(chore: Chore, fits: [Fit]) -> Row {
  Row { label: chore.duty.label, cells: fits.map(fit => chore_cell(chore, fit)) }
}

fn chore_cell(chore: Chore, fit: Fit) -> Cell {
  if obstacle(fit.occupation, chore) is some(it) {
    return Cell { kind: if it == :unqualified { :unqualified } else { :chosen }, text: it.label }
  }

  if not fit.offers(chore.duty) { return Cell { kind: :not_theirs, text: "Not their work" } }
  note: Text? = if fit.occupation.does(chore.duty) { none } else { "as an extra" }
  Cell { kind: :covered, text: "{figure(chore.hours)} h", note }
}

fn totals(fits: [Fit], weeks: [Week]) -> List<Row> {
  [
    total("Hours covered", fits, fit => "{figure(fit.covered_hours)} h"),
    total("Hours elsewhere", weeks, week => "{figure(total_hours(week.elsewhere()))} h"),
    total("Hours you keep", weeks, week => "{figure(total_hours(week.yours))} h"),
    total("Their usual work offered", fits, fit => "{fit.offered_percent}%"),
    total("Sample pay an hour", fits, fit => price(fit.occupation.pay.typical)),
    total("Sample pay a week", fits, fit => price(fit.weekly_pay())),
    Row { label: "The whole week", cells: weeks.map(cost_cell) },
  ]
}

fn total<T>(label: Str, jobs: [T], text_for: fn(T) -> Text) -> Row {
  Row { label, cells: jobs.map(job => Cell { kind: :total, text: text_for(job) }) }
}

fn cost_cell(week: Week) -> Cell {
  Cell { kind: :total, text: price(week.cost()), note: not_priced(week) }
}
