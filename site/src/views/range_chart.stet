// Draws ranges on one number line, with a band down the part that they all share.
import ../rules/amounts { Amount, Scale, greater, in_words, lesser, with_commas }
import ../rules/ranges { Range }

data Axis { low: Amount, high: Amount }

fn axis_for(bars: [Range]) -> Axis {
  var axis = Axis { low: bars[0].low, high: bars[0].high }
  for bar in bars {
    axis = Axis { low: lesser(axis.low, bar.low), high: greater(axis.high, bar.high) }
  }

  axis
}

// How much of the axis lies between two amounts, as a percentage.
fn Axis.share(self, from: Amount, to: Amount) -> F64 {
  to.sub(from).mul_int(100).divide_to_float(@high.sub(@low)) else panic("a range is never empty")
}

pub view RangeChart(bars: [Range], shared: Range?, scale: Scale, label: view(Int)) {
  live axis = axis_for(bars)

  <div class="chart">
    for i, bar in bars key i {
      <div class="label">label(i)</div>
      <div
        class="track"
        role="img"
        tabindex="0"
        aria-label={describe(bar, scale)}
        data-tip={describe(bar, scale)}
      >
        if shared is some(band) { <Stripe class="band" range={band} axis={@axis}/> }
        <Stripe class="bar" range={bar} axis={@axis}/>
      </div>
    }
    <div class="axis" aria-hidden="true">
      <span>{with_commas(@axis.low, scale: scale).replace("-", "−")}</span>
      <span>{in_words(@axis.high, scale)}</span>
    </div>
  </div>
}

view Stripe(range: Range, axis: Axis, ...span) {
  <span
    style.left="{axis.share(axis.low, range.low)}%"
    style.width="{axis.share(range.low, range.high)}%"
    ...
  ></span>
}

fn describe(range: Range, scale: Scale) -> Text {
  "{in_words(range.low, scale)} to {in_words(range.high, scale)}"
}
