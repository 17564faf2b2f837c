import ../rules/households { Household }
import ../story/people { Person }

const skins: List<Literal> = ["#8d5a3b", "#74462b", "#9c6845", "#80502f"]

// Someone's head and shoulders, at the age that they are in `year`.
pub view Portrait(household: Household, year: Int) {
  live person = people.of(household)
  live age = year - @person.born
  live growth = min(1.0, 0.66 + F64(@age) * 0.02)
  live skin = skins[Int(household) % skins.size]
  live grayness = ((@age - 42) * 2).clamp(9, 80)

  <svg class="portrait" viewBox="0 0 80 84" aria-hidden="true">
    <g transform="translate(40 84) scale({@growth}) translate(-40 -84)">
      <g fill="hsl(25 8% {@grayness}%)">
        if @person.headwear == :braids { <ellipse cx="40" cy="44" rx="24" ry="17"/> }
        <ellipse cx="40" cy="29" rx="17" ry="17"/>
      </g>
      <path d="M8 84Q9 63 30 60H50Q71 63 72 84Z" fill="hsl({@person.hue} 38% 46%)"/>
      <g fill={@skin}>
        <path d="M33 48H47V61Q40 69 33 61Z"/>
        <path d="M33 50H47V55Q40 61 33 55Z" fill="#0003"/>
        <ellipse cx="40" cy="37" rx="18" ry="4"/>
        <ellipse cx="40" cy="37" rx="15" ry="18"/>
      </g>
      <Face age={@age} has_mustache={@age > 25 and @person.headwear is :bare | :cap | :straw_hat}/>
      <Headwear person={@person}/>
    </g>
  </svg>
}

view Face(age: Int, has_mustache: Bool) {
  <path d="M29 36Q33 31.5 37 36Q33 39 29 36ZM43 36Q47 31.5 51 36Q47 39 43 36Z" fill="#fbf4e6"/>
  <circle cx="33.4" cy="35.6" r="1.8" fill="#1d1410"/>
  <circle cx="46.6" cy="35.6" r="1.8" fill="#1d1410"/>
  <g fill="none" stroke="#2b1a12" stroke-width="1.1" stroke-linecap="round">
    <path d="M29 31Q33 28.5 37 30.5M43 30.5Q47 28.5 51 31M38 42Q40 43.5 42 42M35.5 48Q40 51 44.5 48"/>
    if has_mustache { <path d="M35 46Q40 44.4 45 46" stroke-width="1.8"/> }
    if age > 45 {
      <path d="M33 43L31.5 47M47 43L48.5 47M34 26H46" opacity="0.4"/>
    }
    if age > 58 {
      <path d="M27 32H38V40H29ZM53 32H42V40H51ZM38 34H42" stroke="#e5c87c"/>
    }
  </g>
}

view Headwear(person: Person) {
  <g fill="hsl({person.hue} 42% 60%)" fill-rule="evenodd">
    match person.headwear {
      :bare => <path d="M33 59L40 67L34 71L29 61ZM47 59L40 67L46 71L51 61Z" fill="#f6efe0"/>
      :braids => <path
        d="M27 19L30 23M33 14L35 20M40 12V19M47 14L45 20M53 19L50 23"
        stroke="#9c6845"
      />
      :headscarf => <path d="M23 33Q18 9 40 9Q52 9 56 16L66 11L63 21L69 27L58 26L57 33Q40 15 23 33Z"/>
      :hijab => <path d="M20 34Q20 10 40 10T60 34Q60 52 66 66Q40 86 14 66Q20 52 20 34ZM26 36Q26 55 40 55T54 36Q54 23 40 23T26 36Z"/>
      :shawl => {
        <path
          d="M5 84Q8 66 18 58Q16 9 40 9T62 58Q72 66 75 84H50L40 70Q58 58 56 36T40 18T24 36T40 70L30 84Z"
          fill="#f8f2e4"
        />
        <path
          d="M20 56Q30 72 46 84M60 56Q54 68 44 73"
          fill="none"
          stroke="#c29a25"
          stroke-width="3"
        />
      }
      :cap => {
        <path d="M22 27Q22 8 40 8T58 27Q40 20 22 27Z" fill="#b7352a"/>
        <path
          d="M24 21Q40 14 56 21"
          fill="none"
          stroke="#f0c13c"
          stroke-width="4"
          stroke-dasharray="3 2"
        />
      }
      :straw_hat => <path
        d="M10 27Q14 21 24 19Q26 6 40 6T56 19Q66 21 70 27Q40 22 10 27Z"
        fill="#dcb968"
      />
    }
  </g>
}
