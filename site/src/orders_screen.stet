// The whole book, to search and filter.
import fields
import locale
import extra/data_table { DataTable, Query }
import ../../share/order { Order }
import ../../share/standing { Entry }
import ../../src/account
import ../../src/orders
import ./layout { Shell }
import ./order_parts { PostOrderLink, StatusBadge, terms }

data OrderRow {
  number: Int,
  title: Text,
  wording: Text,
  kind: List<Text>,
  terms: Text,
  status: Text,
  author: Text,
  posted: Moment,
}

OrderRow is fields.Fields

fn OrderRow.new(entry: Entry) -> OrderRow {
  order = entry.order
  OrderRow {
    number: order.number,
    title: order.title(),
    wording: order.wording,
    kind: kinds_of(order),
    terms: terms(order),
    status: entry.status.label,
    author: order.posted.name,
    posted: order.posted.at,
  }
}

// The table's filter finds a row under each of these, and it sorts by the first.
fn kinds_of(order: Order) -> List<Text> {
  match (order.above, order.until) {
    (none, none) => ["Permanent"]
    (none, some(_)) => ["Temporary"]
    (some(_), none) => ["Conditional"]
    (some(_), some(_)) => ["Conditional", "Temporary"]
  }
}

view OrdersScreen(
  edit search: Text = "",
  edit filter: Text = "",
  edit sort: Text = "",
  edit page: Int = 1,
  edit page_size: Int = 25,
) at "/orders" in Shell {
  live me = await Server.account.me()
  live entries = await Server.orders.list()
  live rows = @entries.map(entry => OrderRow(entry))
  live columns = [
    data_table.column("number", "No."),
    data_table.column("title", "Order", cell_class: "wrap", also_shows: ["wording"]),
    data_table.column("status", "Status", filter: true),
    data_table.column("kind", "Applies", filter: true, also_shows: ["terms"]),
    data_table.column("posted", "Posted", also_shows: ["author"]),
  ]
  live query = Query {
    search: @search,
    filter: @filter,
    sort: @sort,
    page: @page,
    page_size: @page_size,
  }

  live table = data_table.table(
    @rows,
    row => "{row.number}",
    @columns,
    @query,
    default_sort: "-number",
    on.query: (@search, @filter, @sort, @page, @page_size) = value.parts(),
  )

  <title>"Order book"</title>
  <header>
    <hgroup>
      <h1>"Order book"</h1>
      <p>"Every order that has been posted. None is ever edited or removed."</p>
    </hgroup>
    if @me.duties.has(:give_orders) { <PostOrderLink/> }
  </header>
  <DataTable table={@table} label="Orders" empty="No orders have been posted yet.">
    view cell(row, field) {
      match field {
        "number" => "#{row.number}"
        "title" => {
          <a class="row-link" href="/orders/{row.number}">{row.title}</a>
          <small class="second-line">{row.wording}</small>
        }
        "status" => {
          if @entries.first_where(it => it.order.number == row.number) is some(entry) {
            <StatusBadge entry={entry}/>
          }
        }
        "kind" => "{row.terms}"
        else => {
          "{locale.moment_date(row.posted)} "<small class="second-line">{row.author}</small>
        }
      }
    }
  </DataTable>
}
