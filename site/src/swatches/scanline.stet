// A plot of the brightness along the probe's row, in which a fringe is a dip and a band is a step.
import ../pixels/image { Color, Image }
import ../pixels/picture { height, width }
import ../pixels/swatch { Swatch }

const margin = 8.0

// The plot spans at least this many levels, so that plain rounding doesn't look like a fault.
const least_span = 32.0

fn luma(color: Color) -> F64 {
  0.2126 * F64(color.red) + 0.7152 * F64(color.green) + 0.0722 * F64(color.blue)
}

fn lumas_along(image: Image, row: Int) -> List<F64> {
  List.filled_by(width, x => luma(image.at(x, row)))
}

fn range_of(lumas: [F64]) -> (F64, F64) {
  var low = 255.0 - least_span, high = 0.0
  for level in lumas {
    low = min(low, level)
    high = max(high, level)
  }

  (low, max(high, low + least_span))
}

fn points(lumas: [F64], low: F64, high: F64) -> Text {
  var pairs = List<Text>()
  for x, level in lumas {
    y = margin + (high - level) / (high - low) * (F64(height) - 2.0 * margin)
    pairs.push("{F64(x) + 0.5},{y.to_fixed(1)}")
  }

  pairs.join(" ")
}

pub view Scanline(swatch: Swatch, column: Int, row: Int) {
  got = lumas_along(swatch.result, row)
  wanted = lumas_along(swatch.reference, row)
  (low, high) = range_of(got + wanted)

  <figure>
    <svg viewBox="0 0 {width} {height}" role="img" aria-label="Brightness along row {row}">
      <path class="probe" d="M {F64(column) + 0.5} 0 V {height}"/>
      <polyline class="reference" points={points(wanted, low, high)}/>
      <polyline class="result" points={points(got, low, high)}/>
      <text x={width - 2} y="6">{high.to_fixed(0)}</text>
      <text x={width - 2} y={height - 2}>{low.to_fixed(0)}</text>
    </svg>
    <figcaption>
      <strong>"Row {row}"</strong>
      <span>
        <span class="result">"result"</span>" and "<span class="reference">"reference"</span>
      </span>
    </figcaption>
  </figure>
}
