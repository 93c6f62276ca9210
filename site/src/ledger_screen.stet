// Every entry of a project's ledger, to search, sort and download.
import browser
import csv
import fields
import icons { Icon }
import locale
import time { Date }
import extra/data_table { DataTable }
import ../../share/wording
import ../../src/excerpt { EntryNumber, Excerpt }
import ../../src/ledger
import ../../src/line { Line }
import ../../src/projects
import ./entries { Move, byline, what_changed }
import ./project_frame { ProjectFrame, ScreenHeader }

view LedgerScreen(
  id: Text,
  through: EntryNumber? = none,
) at "/projects/{id}/ledger" in ProjectFrame {
  live heading = await Server.projects.heading(id)
  live excerpt = await Server.ledger.lines(id, none, through)
  live lines = @excerpt.lines

  <ScreenHeader project={@heading.settings.name} title="Ledger">
    if not @lines.is_empty() {
      <button on.click={Files.download(File([as_csv(@lines)], "ledger.csv"))}>
        <Icon name={icons.download}/>"Download CSV"
      </button>
    }
  </ScreenHeader>
  if not @heading.is_promised {
    <p class="empty">"The ledger opens once the plan is fixed as the promise."</p>
  } else if @lines.is_empty() {
    <p class="empty">"The schedule hasn't changed since the promise."</p>
  } else {
    if @excerpt.has_earlier or through is not none {
      <PartNotice project_id={id} excerpt={@excerpt} is_latest={through is none}/>
    }
    <LedgerTable lines={@lines}/>
  }
}

view PartNotice(project_id: Str, excerpt: Excerpt, is_latest: Bool) {
  first = excerpt.lines.first()?.number else return
  last = first + excerpt.lines.size - 1

  <p class="alert">
    "This ledger is too long to show at once. The table, its search and the download have entries {first} to {last}."
  </p>
  <nav class="row" aria-label="Parts of the ledger">
    if excerpt.has_earlier {
      <a href="/projects/{project_id}/ledger?through={first - 1}">"Earlier entries"</a>
    }
    if not is_latest { <a href="/projects/{project_id}/ledger">"Latest entries"</a> }
  </nav>
}

data LedgerRow {
  number: Int,
  at: Moment,
  author: Text,
  author_email: Text,
  title: Text,
  owner: Text,
  change: Text,
  reason: Text,
  effect: Text,
  moved: Int,
  days_late: Int,
  launch: Date,
}

LedgerRow is fields.Fields

fn LedgerRow.new(line: Line) -> LedgerRow {
  Line { number, at, author_email, title, owner, reason, moved, days_late, launch, .. } = line
  effect = if moved > 0 { "Slip" } else if moved < 0 { "Recovery" } else { "No move" }
  LedgerRow {
    number,
    at,
    author: byline(line),
    author_email,
    title,
    owner,
    change: what_changed(line),
    reason,
    effect,
    moved,
    days_late,
    launch,
  }
}

const columns = [
  data_table.column("title", "Task", filter: true, cell_class: "wrap task-cell", also_shows: [
    "owner",
  ]),
  data_table.column(
    "change",
    "What changed, and why",
    sortable: false,
    cell_class: "wrap reason-cell",
    also_shows: ["reason"],
  ),
  data_table.column("number", "Entry", cell_class: "wrap entry-cell", also_shows: ["author"]),
  data_table.column("effect", "Effect", filter: true, hidden: true),
  data_table.column("moved", "Moved", cell_class: "card-top", searchable: false),
  data_table.column("days_late", "Balance", searchable: false),
  data_table.column("launch", "Launch", searchable: false),
]

view LedgerTable(lines: [Line]) {
  live table = data_table.table(
    lines.map(line => LedgerRow(line)),
    row => "{row.number}",
    columns,
    default_sort: "-number",
  )

  <DataTable table={@table} label="Entries">
    view cell(row, field) {
      match field {
        "title" => <div class="two-lines"><b>{row.title}</b><small>{row.owner}</small></div>
        "change" => <div class="two-lines">
          <span>{row.change}</span><small>{row.reason}</small>
        </div>
        "number" => {
          <div class="two-lines" data-tip="{row.author_email}, {locale.date_time(row.at)}">
            <span>"#{row.number} · {locale.moment_date(row.at)}"</span>
            <small>"by {row.author}"</small>
          </div>
        }
        "moved" => <Move days={row.moved}/>
        "days_late" => <b>{wording.signed(row.days_late)}</b>
        "launch" => "{locale.date(row.launch)}"
        else => "{@table.cell_text(row, field)}"
      }
    }
  </DataTable>
}

fn as_csv(lines: [Line]) -> Text {
  var sheet = csv.Writer.for_people(',')
  sheet.write_row([
    "Entry", "Recorded at", "Recorded by", "Email", "Task", "Owner", "Change", "Reason",
    "Days moved", "Days late", "Launch",
  ])
  for line in lines {
    sheet.write_row([
      "{line.number}",
      "{line.at}",
      line.author,
      line.author_email,
      line.title,
      line.owner,
      what_changed(line),
      line.reason,
      "{line.moved}",
      "{line.days_late}",
      "{line.launch}",
    ])
  }

  // Excel needs this mark to read the file as UTF-8.
  "\u{feff}{sheet.take_text()}"
}
