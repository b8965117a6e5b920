// A customer complains on the page, or the staff log what they were told by phone.
import server/backend { Tx }
import ./access
import ./order { Message, OrderId }
import ./state { State }

export mutation add(edit db: State, edit tx: Tx, id: OrderId, complaint: Message) {
  access.change_order(edit db, tx, id, :complain, (order, stamp) => {
    order.complain(complaint, stamp)
  })
}
