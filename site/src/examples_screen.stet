// Every example in the guide, to search, filter and sort.
import extra/data_table { DataTable, FilterOption, Query }
import ../../src/examples { Status }
import ./example_status { StatusBadge, GradesOrProgress, status_label }
import ./layout { Shell }

fn columns() -> List<data_table.Column> {
  statuses =
    Status.all.map(status => FilterOption { value: status.name, label: status_label(status) })
  authors = [
    FilterOption { value: "true", label: "You" },
    FilterOption { value: "false", label: "A colleague" },
  ]
  [
    data_table.column("text", "Example", sortable: false, cell_class: "wrap"),
    data_table.column("defect", "Defect", filter: true),
    data_table.column("is_mine", "Written by", options: authors),
    data_table.column("status", "Status", options: statuses),
    data_table.column("grades", "Grades", has_data: false),
  ]
}

view ExamplesScreen(
  edit search: Text = "",
  edit filter: Text = "",
  edit sort: Text = "",
  edit page: Int = 1,
  edit page_size: Int = 25,
) at "/examples" in Shell {
  live summaries = await Server.examples.list()
  live query = Query {
    search: @search,
    filter: @filter,
    sort: @sort,
    page: @page,
    page_size: @page_size,
  }

  live table = data_table.table(
    @summaries,
    summary => summary.id,
    columns(),
    @query,
    on.query: (@search, @filter, @sort, @page, @page_size) = value.parts(),
  )

  <title>"Examples"</title>
  <header>
    <hgroup>
      <h1>"Examples"</h1>
      <p>"Everything that has been written, and how it was graded under the current wording."</p>
    </hgroup>
  </header>
  <DataTable
    table={@table}
    label="Examples"
    empty="No examples yet. Pick a defect in the guide to write one."
  >
    view cell(summary, field) {
      match field {
        "text" => <a class="row-link example-text" href="/examples/{summary.id}">{summary.text}</a>
        "is_mine" => if summary.is_mine { "You" } else { "A colleague" }
        "status" => <StatusBadge status={summary.status}/>
        "grades" => <GradesOrProgress summary={summary}/>
        else => "{@table.cell_text(summary, field)}"
      }
    }
  </DataTable>
}
