// An object, drawn as a patchwork of the very squares that it's made from.
import ../rules/drum
import ../rules/kinds { Kind }
import ../rules/square { worn_through }
import ../rules/wear { Part }
import ./paint
import ./shapes { Area, shape_of }

// Pictures are cut to these, so the page has to draw them once.
pub view Outlines() {
  <svg class="outlines" aria-hidden="true">
    for kind in Kind.all {
      <clipPath id="outline-{kind.name}"><path d={shape_of(kind).outline}/></clipPath>
    }
  </svg>
}

// A style's url has to be written out in full.
table outline_url(kind: Kind) -> Literal {
  :stove  => "url(#outline-stove)"
  :trunk  => "url(#outline-trunk)"
  :can    => "url(#outline-can)"
  :tray   => "url(#outline-tray)"
  :sign   => "url(#outline-sign)"
  :pan    => "url(#outline-pan)"
  :lorry  => "url(#outline-lorry)"
  :hinges => "url(#outline-hinges)"
  :lamp   => "url(#outline-lamp)"
  :plane  => "url(#outline-plane)"
}

pub view Picture(kind: Kind, parts: [Part]) {
  live shape = shape_of(kind)
  live areas = shapes.slot_areas(kind)
  live is_whole = parts.count(part => part.thickness > worn_through) == kind.size

  <svg class="picture" viewBox="0 0 160 120" aria-hidden="true">
    if @is_whole { <path class="flames" d={@shape.flames}/> }
    <path class="wires" class.faint={parts.size < kind.size} d={@shape.wires}/>
    <g clip-path={outline_url(kind)}>
      for slot, area in @areas key slot {
        <rect
          class="slot"
          class.hard={slot < kind.hard_slots}
          x={area.x}
          y={area.y}
          width={area.width}
          height={area.height}
        />
      }
      for part in parts key part.id { <Plate part={part} area={@areas[part.slot]}/> }
    </g>
    <path class="creases" d={@shape.creases}/>
    <path class="outline" d={@shape.outline}/>
    <path class="openings" class.faint={parts.size < kind.size} d={@shape.openings}/>
  </svg>
}

view Plate(part: Part, area: Area) {
  live color = paint.worn(part.id, part.thickness)

  <g class="plate" data-square={drum.name_of(part.id)} transform="translate({area.x} {area.y})">
    <rect
      width={area.width}
      height={area.height}
      fill="rgb({@color.red} {@color.green} {@color.blue})"
    />
    <path class="sheen" d="M0 0H{area.width * 0.7}L0 {area.height * 0.7}Z"/>
    <path class="rivets" d="M2.5 3V{area.height}"/>
    if part.thickness <= worn_through {
      <path
        class="hole"
        d="M{area.width / 2.0} {area.height / 2.0}m-8-1l4-5 4 2 5-3 3 6-3 2 1 4-6-1-3 2-1-4z"
      />
    }
  </g>
}
