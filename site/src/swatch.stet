// A patch of an order's color. It's a picture to recognize the order by, and not a measurement.
import codec

// Each step of `shade` mixes in a little white or black, which levels off for a roll that's far
// out.
pub view Swatch(color: Str, shade: Int = 0, ...span) {
  live rgb = codec.from_hex(color.strip_prefix("#") else "") else [0, 0, 0]
  live mixed = @rgb.map(level => shaded(Int(level), shade))

  <span class="swatch" style.background-color="rgb({@mixed[0]} {@mixed[1]} {@mixed[2]})" ...></span>
}

fn shaded(level: Int, shade: Int) -> Int {
  target = if shade > 0 { 255 } else { 0 }
  percent = 80 * shade.abs() / (shade.abs() + 16)
  level + (target - level) * percent / 100
}
