// The first screen lists every order for the staff, and a customer's own for them.
import icons { Icon }
import text_search
import extra/data_table { FilterOption, Query }
import widgets/relative_time { RelativeTime }
import ../../src/account
import ../../src/excerpt { Excerpt }
import ../../src/order { Stage }
import ../../src/orders { Summary }
import ../../src/search { Hit, Hits }
import ./layout { Shell }
import ./order_rows
import ./order_titles { OrderLink }
import ./queues { OffersToAnswer, Queues }
import ./stage_badge { StageBadge, label_of }
import ./words

// The table's query is in the address, so that Back returns to the same rows.
view OrdersScreen(
  edit search: Text = "",
  edit filter: Text = "",
  edit sort: Text = "",
  edit page: Int = 1,
  edit page_size: Int = 25,
) at "/" in Shell {
  live me = await Server.account.me()
  live summaries = await Server.orders.list()
  live hits = await Server.search.in_texts(Query { search: @search }.search_words())
  live query = Query {
    search: @search,
    filter: @filter,
    sort: @sort,
    page: @page,
    page_size: @page_size,
  }

  <title>"Orders"</title>
  <header>
    <hgroup>
      <h1>
        if @me.is_staff { "Orders" } else { "Your orders" }
      </h1>
      <p>
        if @me.is_staff { "The shade complaints desk" } else { {@me.company else ""} }
      </p>
    </hgroup>
    if @me.is_staff {
      <a class="button primary" href="/new-order"><Icon name={icons.plus}/>"Enter an order"</a>
    }
  </header>
  if not @me.is_staff and @me.company is none {
    <p class="empty">
      "You've joined. Ask the dye house to link your account to your company, and its orders will appear here."
    </p>
  } else if @summaries.is_empty() {
    <p class="empty">"There are no orders yet."</p>
  } else {
    <OrderTable
      summaries={@summaries}
      hits={@hits}
      is_staff={@me.is_staff}
      query={@query}
      on.query={(@search, @filter, @sort, @page, @page_size) = value.parts()}
    />
  }
}

view OrderTable(
  summaries: List<Summary>,
  hits: Hits,
  is_staff: Bool,
  query: Query,
  on.query: Query,
) {
  live rows = order_rows.join(summaries, hits.orders)
  live search_words = query.search_words()
  live chosen = query.filter_values("stage")
  live stages = Stage.all.map(it => FilterOption { value: it.name, label: label_of(it, is_staff) })
  live columns = [
    data_table.column("number", "Order", also_shows: [
      "fabric.name", "fabric.shade_name", "hit.words", "hit.excerpt.text",
    ]),
    data_table.column("customer", "Customer", filter: true),
    data_table.column("stage", "Status", options: @stages, cell_class: "card-top"),
    data_table.column("roll_count", "Rolls", cell_class: "wide-only"),
    data_table.column("meters", "Delivered"),
    data_table.column("to_redye", "To redye"),
    data_table.column("updated", "Updated", cell_class: "wide-only", searchable: false),
  ].filter(column => is_staff or column.field != "customer")
  live table = data_table.table(
    @rows,
    row => row.number,
    @columns,
    query,
    default_sort: "-updated",
    is_loading: hits.search != @search_words,
    on.query: on.query(value),
  )

  if is_staff {
    <Queues
      summaries={summaries}
      chosen={@chosen}
      on.toggle={@table.show(query.with_filter("stage", value.name, not @chosen.has(value.name)))}
    />
  } else {
    <OffersToAnswer summaries={summaries}/>
  }
  <data_table.DataTable table={@table} label="Orders">
    view cell(row, field) {
      match field {
        "number" => <OrderLink number={row.number} fabric={row.fabric}>
          if row.hit is some(hit) { <Quote hit={hit} words={@search_words}/> }
        </OrderLink>
        "stage" => <StageBadge stage={row.stage} is_staff={is_staff}/>
        "meters" => "{words.meters(row.meters)}"
        "to_redye" => "{row.to_redye.map(words.meters) else "–"}"
        "updated" => <RelativeTime at={row.updated} is_past={true}/>
        else => "{@table.cell_text(row, field)}"
      }
    }
  </data_table.DataTable>
}

// A hit may be for an earlier search, so it's only shown while it has one of these words.
view Quote(hit: Hit, words: List<Text>) {
  Excerpt { text, is_start_cut, is_end_cut } = hit.excerpt

  if words.any(word => text_search.contains(text, word)) {
    <small class="found-text">
      <b>"{hit.kind.label}: "</b>
      if is_start_cut { "…" }
      {text}
      if is_end_cut { "…" }
    </small>
  }
}
