// A technician saves the measurements of one roll or of several.
import server/backend { Staff, Tx }
import ./access
import ./order { OrderId, Reading }
import ./state { State }

export mutation save(_: Staff, edit db: State, edit tx: Tx, id: OrderId, readings: List<Reading>) {
  access.change_order(edit db, tx, id, :measure, (order, stamp) => {
    if order.unsaved(readings) is some(unsaved) { order.measure(unsaved, stamp) }
  })
}
