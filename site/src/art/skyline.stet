// The view from the stall. The city grows up behind the market as the years pass.

data Tower { key x: Int, width: Int, height: Int, built: Int }

const towers: List<Tower> = [
  Tower { x: 905, width: 44, height: 62, built: 1990 },
  Tower { x: 560, width: 66, height: 66, built: 2003 },
  Tower { x: 1010, width: 78, height: 72, built: 2006 },
  Tower { x: 640, width: 44, height: 88, built: 2009 },
  Tower { x: 1120, width: 56, height: 84, built: 2012 },
  Tower { x: 830, width: 56, height: 98, built: 2015 },
  Tower { x: 490, width: 44, height: 104, built: 2018 },
  Tower { x: 735, width: 44, height: 122, built: 2021 },
]

const light_railway_opens = 2015
const horizon = 128
const roof_colors: List<Literal> = ["#9a6446", "#8b9091", "#b0764c", "#6f8488", "#a4a199"]
const awning_colors: List<Literal> = ["#35639a", "#b8642f", "#3d7560", "#9d3d33"]

pub view Skyline(year: Int) {
  <svg viewBox="0 0 1280 190" preserveAspectRatio="xMidYMin slice" aria-hidden="true">
    <rect width="1280" height="190" fill="#f3d9a4"/>
    <circle cx="700" cy="40" r="24" fill="#fdf3d6"/>
    <path d="M0 84Q150 60 300 62T560 44T860 52T1100 40T1280 58V190H0Z" fill="#c9c398"/>
    <path d="M0 96Q200 72 420 80T820 72T1280 84V190H0Z" fill="#a7b08a"/>
    for tower in towers { <Highrise tower={tower} year={year}/> }
    // These are the Anwar Mosque and the Raguel church, which stand side by side in Merkato.
    <path
      d="M346 130V52H343V46H346V34L351 18L356 34V46H359V52H356V84H366Q366 60 386 54Q406 60 406 84H412V130Z"
      fill="#f7f0df"
    />
    <path
      d="M422 130V82H430Q432 62 447 59V52H442V49H447V44H450V49H455V52H450V59Q465 62 467 82H475V130Z"
      fill="#d9a066"
    />
    if year >= light_railway_opens { <Railway/> }
    for stall in 0..16 { <Stall number={stall}/> }
    <rect y="112" width="1280" height="78" fill="#28211c" opacity="0.55"/>
  </svg>
}

view Highrise(tower: Tower, year: Int) {
  live top = horizon - tower.height

  <g transform="translate({tower.x} {@top})">
    if tower.built - 3 <= year < tower.built {
      <path d="M20 130V0M4 8H62L20 0L4 8M54 8V22" fill="none" stroke="#a8683c" stroke-width="1.5"/>
    }
    <g class="tower" class.unbuilt={year < tower.built}>
      <rect width={tower.width} height={tower.height} fill="#8fa3a6"/>
      for y in 8..tower.height by 10 {
        <path
          d="M4 {y}H{tower.width - 3}"
          stroke="#dfe6dc"
          stroke-width="4"
          stroke-dasharray="7 3"
        />
      }
    </g>
  </g>
}

view Railway() {
  <path d="M0 88H1280" stroke="#c5bdae" stroke-width="4"/>
  <path d="M0 105H1280" stroke="#c5bdae" stroke-width="32" stroke-dasharray="6 70"/>
  <g class="train">
    <rect x="560" y="73" width="104" height="13" rx="6" fill="#f6f8f2"/>
    <path d="M566 78H660" stroke="#2e8b57" stroke-width="4" stroke-dasharray="9 3"/>
  </g>
}

view Stall(number: Int) {
  <g transform="translate({number * 82 - 10} {94 + number * 7 % 11})">
    <rect y="14" width="82" height="90" fill="#57443a"/>
    <rect x="12" y="30" width="58" height="70" fill="#33271f"/>
    <path d="M6 20H76L80 36H2Z" fill={awning_colors[number % awning_colors.size]}/>
    <path d="M2 0H80L86 18H-4Z" fill={roof_colors[number % roof_colors.size]}/>
    <path d="M2 9H82" stroke="#0002" stroke-width="18" stroke-dasharray="1.5 4"/>
  </g>
}
