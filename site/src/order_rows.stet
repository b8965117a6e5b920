// The rows of the list of orders, with what the search has found in their texts.
import fields
import ../../share/rolls { Meters }
import ../../src/order { Fabric, Stage }
import ../../src/orders { Summary }
import ../../src/search { Hit }

// The fields' names are in the list's address, so they're a Summary's own and aren't nested.
pub data OrderRow {
  number: Text,
  customer: Text,
  fabric: Fabric,
  stage: Stage,
  roll_count: Int,
  meters: Meters,
  to_redye: Meters?,
  updated: Moment,
  hit: Hit?,
}

pub OrderRow is fields.Fields

pub fn join(summaries: [Summary], hits: [Hit]) -> List<OrderRow> {
  by_number = Map.of(hits, hit => (hit.number, hit))
  summaries.map(summary => {
    Summary { number, customer, fabric, stage, roll_count, meters, to_redye, updated } = summary
    hit = copy by_number.get(number)
    OrderRow { number, customer, fabric, stage, roll_count, meters, to_redye, updated, hit }
  })
}
