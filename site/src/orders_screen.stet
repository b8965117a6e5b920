// The first screen lists every order for the staff, and a customer's own for them.
import icons { Icon }
import extra/data_table { FilterOption }
import widgets/relative_time { RelativeTime }
import ../../src/account
import ../../src/order { Fabric, Stage }
import ../../src/orders { Summary }
import ./layout { Shell }
import ./stage_badge { StageBadge, label_of }
import ./swatch { Swatch }
import ./words

view OrdersScreen() at "/" in Shell {
  live me = await Server.account.me()
  live summaries = await Server.orders.list()

  <title>"Orders"</title>
  <header>
    <hgroup>
      <h1>
        if @me.is_staff { "Orders" } else { "Your orders" }
      </h1>
      <p>
        if @me.is_staff { "The shade complaints desk" } else { {@me.company else ""} }
      </p>
    </hgroup>
    if @me.is_staff {
      <a class="button primary" href="/new-order"><Icon name={icons.plus}/>"Enter an order"</a>
    }
  </header>
  if not @me.is_staff and @me.company is none {
    <p class="empty">
      "You've joined. Ask the dye house to link your account to your company, and its orders will appear here."
    </p>
  } else if @summaries.is_empty() {
    <p class="empty">"There are no orders yet."</p>
  } else {
    <OrderTable summaries={@summaries} is_staff={@me.is_staff}/>
  }
}

view OrderTable(summaries: List<Summary>, is_staff: Bool) {
  live stages = Stage.all.map(it => FilterOption { value: it.name, label: label_of(it, is_staff) })
  live columns = [
    data_table.column("number", "Order", also_shows: ["fabric.name", "fabric.shade_name"]),
    data_table.column("customer", "Customer", filter: true),
    data_table.column("stage", "Status", options: @stages),
    data_table.column("roll_count", "Rolls"),
    data_table.column("meters", "Delivered"),
    data_table.column("updated", "Updated", cell_class: "wide-only"),
  ].filter(column => is_staff or column.field != "customer")
  live table = data_table.table(summaries, row => row.number, @columns, default_sort: "-updated")

  <data_table.DataTable table={@table} label="Orders">
    view cell(summary, field) {
      match field {
        "number" => <OrderLink number={summary.number} fabric={summary.fabric}/>
        "stage" => <StageBadge stage={summary.stage} is_staff={is_staff}/>
        "meters" => "{words.meters(summary.meters)}"
        "updated" => <RelativeTime at={summary.updated} is_past={true}/>
        else => "{@table.cell_text(summary, field)}"
      }
    }
  </data_table.DataTable>
}

pub view OrderLink(number: Text, fabric: Fabric) {
  <div class="with-swatch">
    <Swatch color={fabric.color}/>
    <div>
      <a class="row-link" href="/orders/{number}">{number}</a>
      <small>"{fabric.shade_name} · {fabric.name}"</small>
    </div>
  </div>
}
