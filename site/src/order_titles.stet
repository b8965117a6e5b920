// How a screen names an order, in its heading or in a row of a list.
import ../../src/order { Fabric }
import ../../src/orders { ShownOrder }
import ./swatch { Swatch }

pub view OrderHeading(order: ShownOrder, title: Str) {
  <div class="with-swatch order-heading">
    <Swatch color={order.fabric.color}/>
    <hgroup>
      <h1>{title}</h1>
      <p>"{order.customer} · {order.fabric.shade_name} · {order.fabric.name}"</p>
    </hgroup>
  </div>
}

pub view OrderLink(number: Text, fabric: Fabric, children: view()) {
  <div class="with-swatch">
    <Swatch color={fabric.color}/>
    <div>
      <a class="row-link" href="/orders/{number}">{number}</a>
      <small>"{fabric.shade_name} · {fabric.name}"</small>
      children()
    </div>
  </div>
}
