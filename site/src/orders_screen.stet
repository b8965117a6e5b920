// The first screen lists every order for the staff, and a customer's own for them.
import icons { Icon }
import extra/data_table { FilterOption, Query }
import widgets/relative_time { RelativeTime }
import ../../src/account
import ../../src/order { Fabric, Stage }
import ../../src/orders { Summary }
import ./layout { Shell }
import ./queues { OffersToAnswer, Queues }
import ./stage_badge { StageBadge, label_of }
import ./swatch { Swatch }
import ./words

// The table's query is in the address, so that Back returns to the same rows.
view OrdersScreen(
  edit search: Text = "",
  edit filter: Text = "",
  edit sort: Text = "",
  edit page: Int = 1,
  edit page_size: Int = 25,
) at "/" in Shell {
  live me = await Server.account.me()
  live summaries = await Server.orders.list()
  live query = Query {
    search: @search,
    filter: @filter,
    sort: @sort,
    page: @page,
    page_size: @page_size,
  }

  <title>"Orders"</title>
  <header>
    <hgroup>
      <h1>
        if @me.is_staff { "Orders" } else { "Your orders" }
      </h1>
      <p>
        if @me.is_staff { "The shade complaints desk" } else { {@me.company else ""} }
      </p>
    </hgroup>
    if @me.is_staff {
      <a class="button primary" href="/new-order"><Icon name={icons.plus}/>"Enter an order"</a>
    }
  </header>
  if not @me.is_staff and @me.company is none {
    <p class="empty">
      "You've joined. Ask the dye house to link your account to your company, and its orders will appear here."
    </p>
  } else if @summaries.is_empty() {
    <p class="empty">"There are no orders yet."</p>
  } else {
    <OrderTable
      summaries={@summaries}
      is_staff={@me.is_staff}
      query={@query}
      on.query={(@search, @filter, @sort, @page, @page_size) = value.parts()}
    />
  }
}

view OrderTable(summaries: List<Summary>, is_staff: Bool, query: Query, on.query: Query) {
  live chosen = query.filter_values("stage")
  live stages = Stage.all.map(it => FilterOption { value: it.name, label: label_of(it, is_staff) })
  live columns = [
    data_table.column("number", "Order", also_shows: ["fabric.name", "fabric.shade_name"]),
    data_table.column("customer", "Customer", filter: true),
    data_table.column("stage", "Status", options: @stages, cell_class: "card-top"),
    data_table.column("roll_count", "Rolls", cell_class: "wide-only"),
    data_table.column("meters", "Delivered"),
    data_table.column("to_redye", "To redye"),
    data_table.column("updated", "Updated", cell_class: "wide-only"),
  ].filter(column => is_staff or column.field != "customer")
  live table = data_table.table(
    summaries,
    row => row.number,
    @columns,
    query,
    default_sort: "-updated",
    on.query: on.query(value),
  )

  if is_staff {
    <Queues
      summaries={summaries}
      chosen={@chosen}
      on.toggle={@table.show(query.with_filter("stage", value.name, not @chosen.has(value.name)))}
    />
  } else {
    <OffersToAnswer summaries={summaries}/>
  }
  <data_table.DataTable table={@table} label="Orders">
    view cell(summary, field) {
      match field {
        "number" => <OrderLink number={summary.number} fabric={summary.fabric}/>
        "stage" => <StageBadge stage={summary.stage} is_staff={is_staff}/>
        "meters" => "{words.meters(summary.meters)}"
        "to_redye" => "{summary.to_redye.map(words.meters) else "–"}"
        "updated" => <RelativeTime at={summary.updated} is_past={true}/>
        else => "{@table.cell_text(summary, field)}"
      }
    }
  </data_table.DataTable>
}

pub view OrderLink(number: Text, fabric: Fabric) {
  <div class="with-swatch">
    <Swatch color={fabric.color}/>
    <div>
      <a class="row-link" href="/orders/{number}">{number}</a>
      <small>"{fabric.shade_name} · {fabric.name}"</small>
    </div>
  </div>
}
