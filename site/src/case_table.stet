// A table of cases for a moderator to search and sort.
import fields
import extra/data_table { DataTable, column }
import widgets/relative_time { RelativeTime }
import ../../src/queues { ListedCase }
import ./case_status { status_label }

data Row {
  id: Text,
  topic: Text,
  excerpt: Text,
  author: Text,
  moderator: Text,
  status: Text,
  changed: Moment,
}

Row is fields.Fields

// `cases` is none while they're loading.
pub view CaseTable(cases: List<ListedCase>?, empty: Str) {
  live columns = [
    column("topic", "Post", also_shows: ["excerpt"]),
    column("author", "Author"),
    column("moderator", "Hidden by", filter: true),
    column("status", "Status"),
    column("changed", "Updated", searchable: false),
  ]
  live table = data_table.table(cases.map(all => all.map(as_row)), row => row.id, @columns)

  if cases?.is_empty() == true {
    <p class="empty">{empty}</p>
  } else {
    <DataTable table={@table} label="Hidden posts">
      view cell(row, field) {
        match field {
          "topic" => <div class="subject">
            <a class="row-link" href="/cases/{row.id}">{row.topic}</a>
            <p class="excerpt">{row.excerpt}</p>
          </div>
          "changed" => <RelativeTime at={row.changed} is_past={true}/>
          else => "{@table.cell_text(row, field)}"
        }
      }
    </DataTable>
  }
}

fn as_row(case: ListedCase) -> Row {
  ListedCase { id, topic, excerpt, author, moderator, changed, queue, outcome } = case
  Row { id, topic, excerpt, author, moderator, changed, status: status_label(queue, outcome) }
}
