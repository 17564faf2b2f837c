// The drum standing up, and every stage of its unrolling into a sheet.
import ../rules/drum { SquareId, wall_columns, wall_rows }
import ./paint

const side = 40.0
const circumference = side * F64(wall_columns)
const radius = circumference / 6.283185
const wall_height = side * F64(wall_rows)

// The wall is drawn as flat strips, seen from a little above.
const strips_per_column = 4
const strips = wall_columns * strips_per_column
const tilt = 0.28

const back_to_front =
  List.filled_by(strips, strip => Int(strip)).sorted_by(strip => -(2 * strip + 1 - strips).abs())

fn between(from: F64, to: F64, share: F64) -> F64 { from + (to - from) * share }

// The top corner of a strip. Unrolling bends the same length of wall round an ever larger circle.
fn corner(strip: Int, unrolled: F64) -> (F64, F64) {
  bend = radius / max(0.001, 1.0 - unrolled)
  angle = (F64(strip) / F64(strips) - 0.5) * circumference / bend
  (bend * angle.sin(), -tilt * bend * (1.0 - angle.cos()))
}

test "the wall's edges meet at first, and end a circumference apart" {
  expect (corner(0, 0.0).0 - corner(strips, 0.0).0).abs() < 0.01
  expect (corner(strips, 1.0).0 - corner(0, 1.0).0).round() == 480.0
}

// `unrolled` goes from 0 to 1.
pub view Barrel(unrolled: F64) {
  <svg
    viewBox="-270 -50 540 520"
    role="img"
    aria-label="A steel drum, painted blue, yellow and green, with a red lid"
  >
    <g transform="translate(0 {between(55.0, 0.0, unrolled)}) scale({between(1.55, 1.0, unrolled)})">
      <ellipse cx="14" cy="226" rx="108" ry="28" fill="#000" opacity={0.35 * (1.0 - unrolled)}/>
      <End id={84} top={wall_height} x={160.0} unrolled={unrolled}/>
      for strip in back_to_front { <Strip strip={strip} unrolled={unrolled}/> }
      <End id={72} top={0.0} x={-160.0} unrolled={unrolled}/>
    </g>
  </svg>
}

view Strip(strip: Int, unrolled: F64) {
  (x, y) = corner(strip, unrolled)
  (next_x, next_y) = corner(strip + 1, unrolled)
  facing = (next_x - x) * F64(strips) / circumference

  <g transform="matrix({next_x - x} {next_y - y} 0 1 {x} {y})" shape-rendering="crispEdges">
    for row in 0..wall_rows {
      color = paint.original(SquareId(row * wall_columns + strip / strips_per_column))
      <rect
        y={F64(row) * side}
        width="1"
        height={side}
        fill="rgb({color.red} {color.green} {color.blue})"
      />
    }
    if strip % strips_per_column == 0 { <rect width="0.07" height={wall_height} fill="#fff5"/> }
    <path d="M0 40H1M0 80H1M0 120H1M0 160H1M0 200H1" stroke="#fff5" stroke-width="0.7"/>
    <path d="M0 58H1M0 178H1" stroke="#fff5" stroke-width="4"/>
    <path d="M0 4H1M0 62H1M0 182H1M0 238H1" stroke="#0005" stroke-width="4"/>
    <rect width="1" height={wall_height} opacity={min(0.75, 0.6 * (1.0 - facing))}/>
  </g>
}

// The lid or the base, which comes off and is laid below the wall at `x`.
view End(id: SquareId, top: F64, x: F64, unrolled: F64) {
  color = paint.original(id)
  y = between(top - tilt * radius, 9.0 * side, unrolled)

  <g transform="translate({x * unrolled} {y}) scale(1 {between(tilt, 1.0, unrolled)})">
    <circle
      r={radius}
      fill="rgb({color.red} {color.green} {color.blue})"
      stroke="#b9b2a8"
      stroke-width="5"
    />
    <circle r={radius - 8.0} fill="none" stroke="#0003" stroke-width="5"/>
    if drum.zone_of(id) == :lid {
      <circle cx="38" cy="24" r="11" fill="#3b332d" stroke="#b9b2a8" stroke-width="4"/>
    }
  </g>
}
