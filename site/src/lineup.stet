// Draws the measured rolls side by side from darkest to lightest, as they'd be laid out under the
// lamp. Each is as wide as it's long, and a mark above it shows its measurement against the limits.
import ../../share/matching { Band }
import ../../share/rolls { Limits, Roll, total_meters }
import ./swatch { Swatch }
import ./words

pub view Lineup(rolls: List<Roll>, limits: Limits, band: Band, color: Text) {
  live measured = rolls.filter(roll => roll.shade is not none).sorted_by(shade_of)
  live kept = band.kept(@measured)
  live darker = @measured.filter(roll => shade_of(roll) < band.darkest)
  live lighter = @measured.filter(roll => shade_of(roll) > band.lightest)
  live scale = Scale(@measured, limits)

  shortest = @measured.map(roll => roll.meters.units).min() else return

  <Totals kept={@kept} returned={band.returned(@measured)}/>
  <figure class="lineup">
    <div
      class="frame"
      style.--times-shortest="{F64(total_meters(@measured).units) / F64(shortest)}"
    >
      <div class="drawing" role="img" aria-label="The rolls, from darkest to lightest">
        <Axis scale={@scale} distance={limits.distance}/>
        <Group rolls={@darker} is_kept={false} scale={@scale} color={color}/>
        <Group rolls={@kept} is_kept={true} scale={@scale} color={color}/>
        <Group rolls={@lighter} is_kept={false} scale={@scale} color={color}/>
      </div>
    </div>
    <figcaption>
      <span><i class="key allowed"></i>"Allowed distance, ±{limits.distance}"</span>
      if @kept.first() is some(darkest) and @kept.last() is some(lightest) {
        spread = shade_of(lightest) - shade_of(darkest)
        <span><i class="key spread"></i>"Spread of {spread}, with {limits.spread} allowed"</span>
      }
      <span>"A wider patch is a longer roll. Colors are exaggerated."</span>
    </figcaption>
  </figure>
}

view Totals(kept: List<Roll>, returned: List<Roll>) {
  live (staying, coming_back) = (total_meters(kept), total_meters(returned))

  <dl class="stats totals">
    <div>
      <dt>"Stays"</dt>
      <dd class="success">{words.meters(@staying)}</dd>
      <dd>{kept.size.with_noun("roll", "rolls")}</dd>
    </div>
    <div>
      <dt>"Comes back"</dt>
      <dd class.warning={not returned.is_empty()}>{words.meters(@coming_back)}</dd>
      <dd>{returned.size.with_noun("roll", "rolls")}</dd>
    </div>
    <div>
      <dt>"Usable"</dt>
      // This rounds down, so that it only says 100% if nothing comes back.
      <dd>"{100 * @staying.units / (@staying + @coming_back).units}%"</dd>
      <dd>"of {words.meters(@staying + @coming_back)}"</dd>
    </div>
  </dl>
}

view Axis(scale: Scale, distance: Int) {
  <div class="axis">
    <Zone class="allowed" scale={scale} darkest={-distance} lightest={distance}/>
    <div class="approved"></div>
    <small style.top="0">"Lighter"</small>
    <small style.top="50%">"Approved"</small>
    <small style.top="100%">"Darker"</small>
  </div>
}

view Group(rolls: List<Roll>, is_kept: Bool, scale: Scale, color: Text) {
  (some(darkest), some(lightest)) = (rolls.first(), rolls.last()) else return

  <div class="group" class.kept={is_kept} style.flex-grow="{total_meters(rolls).units}">
    if is_kept {
      <div class="plot">
        <Zone
          class="spread"
          scale={scale}
          darkest={shade_of(darkest)}
          lightest={shade_of(lightest)}
        />
      </div>
    }
    <div class="rolls">
      for roll in rolls { <RollColumn roll={roll} scale={scale} color={color}/> }
    </div>
    <strong class="fate">
      <span>
        if is_kept { "Stays" } else { "Comes back" }
      </span>
    </strong>
  </div>
}

view RollColumn(roll: Roll, scale: Scale, color: Text) {
  live shade = shade_of(roll)

  <div
    class="roll"
    style.flex-grow="{roll.meters.units}"
    data-tip="{roll.label}: {words.signed(@shade)}, {words.meters(roll.meters)}"
  >
    <div class="plot"><div class="mark" style.top="{scale.from_top(F64(@shade))}%"></div></div>
    <Swatch color={color} shade={@shade}/>
    <small>{words.signed(@shade)}</small>
    <b>{roll.label}</b>
  </div>
}

// It reaches half a step past each end, so that a roll at a limit is drawn inside it.
view Zone(scale: Scale, darkest: Int, lightest: Int, ...div) {
  <div
    style.top="{scale.from_top(F64(lightest) + 0.5)}%"
    style.bottom="{100.0 - scale.from_top(F64(darkest) - 0.5)}%"
    ...
  ></div>
}

// The plot's top is `reach` steps lighter than the approved shade, and its bottom as many darker.
data Scale { reach: Int }

fn Scale.new(measured: [Roll], limits: Limits) -> Scale {
  farthest = measured.map(roll => shade_of(roll).abs()).max() else 0
  Scale { reach: max(farthest, limits.distance) + 1 }
}

fn Scale.from_top(self, shade: F64) -> F64 { 50.0 - 50.0 * shade / F64(@reach) }

fn shade_of(roll: Roll) -> Int { roll.shade else panic("only measured rolls are drawn") }
