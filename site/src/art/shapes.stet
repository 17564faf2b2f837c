// How each kind of object is drawn, in a picture that's 160 wide and 120 high.
import ../rules/kinds { Kind }

pub data Area { x: F64, y: F64, width: F64, height: F64 }

// The squares are laid in a grid over `area`, and cut to `outline`. The slots that wear hardest are
// those nearest to `wear_point`. The other paths are trimmings.
pub data Shape {
  outline: Text,
  area: Area,
  columns: Int,
  wear_point: (F64, F64),
  wires: Text = "",
  creases: Text = "",
  openings: Text = "",
  flames: Text = "",
}

fn area(x: F64, y: F64, width: F64, height: F64) -> Area { Area { x, y, width, height } }

fn dots(radius: Int, centers: [(Int, Int)]) -> Text {
  arc = "a{radius} {radius} 0 1 0"
  centers.map(((x, y)) => "M{x - radius} {y}{arc} {2 * radius} 0{arc} {-2 * radius} 0").join("")
}

const stove = Shape {
  outline: "M32 30H128L116 64L124 112H36L44 64Z",
  area: area(32.0, 30.0, 96.0, 82.0),
  columns: 4,
  wear_point: (80.0, 50.0),
  wires: "M42 30V20H52M118 30V20H108M36 42H22V54H40M124 42H138V54H120",
  creases: "M44 64H116",
  openings: "M66 112V94Q80 78 94 94V112Z" + dots(2, [(62, 57), (74, 57), (86, 57), (98, 57)]),
  flames: "M60 29Q58 18 68 12Q68 20 73 20Q72 8 83 2Q82 14 90 19Q92 15 95 13Q103 21 100 29Z",
}

const trunk = Shape {
  outline: "M18 104V52Q18 30 40 30H120Q142 30 142 52V104Z",
  area: area(18.0, 30.0, 124.0, 74.0),
  columns: 6,
  wear_point: (78.0, 130.0),
  wires: "M64 30Q80 12 96 30M28 104V109H40V104M120 104V109H132V104",
  creases: "M18 55H142",
  openings: "M74 48H86V68L80 73L74 68Z",
}

const can = Shape {
  outline: "M50 36H112L118 110H44Z",
  area: area(44.0, 36.0, 74.0, 74.0),
  columns: 3,
  wear_point: (81.0, 200.0),
  wires: "M45 98L18 50L47 86M45 92L18 50M60 36Q81 2 102 36M113 48Q144 50 141 74T117 98",
  creases: "M50 42H112",
  openings: "M4 52L24 36L26 48L16 57Z",
}

const tray = Shape {
  outline: "M46 28H114Q146 28 146 64T114 100H46Q14 100 14 64T46 28Z",
  area: area(14.0, 28.0, 132.0, 72.0),
  columns: 4,
  wear_point: (80.0, 64.0),
  wires: "M15 52H5V76H15M145 52H155V76H145",
  creases: "M48 36H112Q138 36 138 64T112 92H48Q22 92 22 64T48 36Z",
}

const sign = Shape {
  outline: "M12 20H132L150 50L132 80H12Z",
  area: area(12.0, 20.0, 138.0, 60.0),
  columns: 5,
  wear_point: (0.0, 50.0),
  wires: "M36 80V114M112 80V114",
  creases: "M26 38H46M54 38H88M96 38H118M26 62H116L108 56M116 62L108 68",
}

const pan = Shape {
  outline: "M8 68A50 36 0 1 0 108 68A50 36 0 1 0 8 68Z",
  area: area(8.0, 32.0, 100.0, 72.0),
  columns: 3,
  wear_point: (58.0, 68.0),
  wires: "M104 54L150 28Q158 30 153 37L107 60",
  creases: "M17 68A41 28 0 1 0 99 68A41 28 0 1 0 17 68Z",
  openings: dots(3, [(34, 74), (46, 60), (51, 82), (66, 58), (69, 77), (83, 72)]),
}

const lorry = Shape {
  outline: "M14 30H98V42H126L146 64V90H14Z",
  area: area(14.0, 30.0, 132.0, 60.0),
  columns: 3,
  wear_point: (58.0, 120.0),
  wires: "M14 80H6M146 84H153",
  creases: "M98 42V90M24 42H88M24 51H88",
  openings: "M106 49H123L136 64H106Z" + dots(13, [(40, 95), (120, 95)]),
}

const hinges = Shape {
  outline: "M18 18H64L144 30V42L64 54H18ZM18 68H64L144 80V92L64 104H18Z",
  area: area(18.0, 18.0, 126.0, 86.0),
  columns: 2,
  wear_point: (0.0, 61.0),
  wires: "M51 12V59M51 63V110",
  creases: "M45 18V54M57 18V54M45 30H57M45 42H57M45 68V104M57 68V104M45 80H57M45 92H57",
  openings: dots(3, [(30, 36), (98, 36), (128, 36), (30, 86), (98, 86), (128, 86)]),
}

const lamp = Shape {
  outline: "M68 48H92L116 80V112H44V80Z",
  area: area(44.0, 48.0, 72.0, 64.0),
  columns: 2,
  wear_point: (70.0, 40.0),
  wires: "M77 48V38H83V48M110 72Q140 68 138 88T116 104",
  creases: "M44 106H116",
  flames: "M80 36Q60 26 81 2Q82 14 89 21Q93 33 80 36Z",
}

const plane = Shape {
  outline: "M12 62Q12 52 26 52H56L86 10H102L92 52H124L138 34H150L146 62L150 90H138L124 72H92L102 114H86L56 72H26Q12 72 12 62Z",
  area: area(12.0, 10.0, 138.0, 104.0),
  columns: 3,
  wear_point: (0.0, 62.0),
  wires: "M7 44V80M7 62H12",
  openings: dots(2, [(48, 62), (66, 62), (76, 62), (86, 62), (96, 62), (114, 62)]),
}

pub table shape_of(kind: Kind) -> Shape {
  :stove  => stove
  :trunk  => trunk
  :can    => can
  :tray   => tray
  :sign   => sign
  :pan    => pan
  :lorry  => lorry
  :hinges => hinges
  :lamp   => lamp
  :plane  => plane
}

// Where each slot of an object is in its picture.
pub fn slot_areas(kind: Kind) -> List<Area> {
  shape = shape_of(kind)
  width = shape.area.width / F64(shape.columns)
  height = shape.area.height / F64(kind.size / shape.columns)
  grid = List.filled_by(kind.size, n => {
    (column, row) = (F64(n % shape.columns), F64(n / shape.columns))
    area(shape.area.x + column * width, shape.area.y + row * height, width, height)
  })

  (x, y) = shape.wear_point
  grid.sorted_by(slot => (slot.center().0 - x).hypot(slot.center().1 - y).to_int_clamped(0, 1000))
}

pub fn Area.center(self) -> (F64, F64) { (@x + @width / 2.0, @y + @height / 2.0) }

test "each kind's squares fill whole rows of its picture" {
  for kind in Kind.all { expect kind.size % shape_of(kind).columns == 0 }
}
