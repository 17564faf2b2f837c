// What a household makes of an object, which depends on how thick it is when they get it.
import ../rules/biography
import ../rules/kinds { Kind }
import ../rules/ledger { Ledger, Tenure }

type Gauge = stout | middling | thin

table gauge(microns: Int) -> Gauge {
  0..=699   => :thin
  700..=949 => :middling
  else      => :stout
}

pub fn of(ledger: Ledger, tenure: Tenure) -> Text {
  kind = tenure.need.kind
  average = biography.parts_at_start(ledger, tenure).sum(part => part.thickness) / kind.size
  impression(kind, gauge(average))
}

table impression(kind: Kind, weight: Gauge) -> Str {
  :stove  | :stout    => "It takes two to carry it home. It stays warm all night, and a cat moves in."
  :stove  | :middling => "It draws at the first match. For a week, everything tastes a little of paint."
  :stove  | :thin     => "It heats in a moment, and glows at the seams. The children are kept back."
  :trunk  | :stout    => "It goes home on a donkey, and is at once put to use as a bench."
  :trunk  | :middling => "The lid shuts with a boom, as if it still remembered being a drum."
  :trunk  | :thin     => "It’s light enough for one shoulder. Nobody is allowed to sit on it."
  :can    | :stout    => "It’s heavy even when it’s empty. One arm grows stronger than the other."
  :can    | :middling => "It pours a soft, even rain, and the neighbours come to watch."
  :can    | :thin     => "It’s easy on the wrist, and its sides breathe in and out as it fills."
  :tray   | :stout    => "Nothing on it ever trembles, except the arms underneath."
  :tray   | :middling => "It rings like a bell when it’s put down, so people know who has come."
  :tray   | :thin     => "It can be carried on three fingers, and dips in the middle under a load."
  :sign   | :stout    => "It needs a second post. People take it for something official."
  :sign   | :middling => "The drum’s old paint shows through the letters, and catches the eye."
  :sign   | :thin     => "It thunders in every breeze, so that even those who can’t read look up."
  :pan    | :stout    => "It’s slow to heat and scorches nothing. There’s time for all the gossip."
  :pan    | :middling => "It’s black within a week, and can be smelled three doors down."
  :pan    | :thin     => "It saves on charcoal, but burns everything if anyone looks away."
  :lorry  | :stout    => "It can carry a brick, and does. There’s a new dent in the door."
  :lorry  | :middling => "It leaves the stall on a string, with full engine noises."
  :lorry  | :thin     => "It’s very fast downhill, and is soon as dented as a real one."
  :hinges | :stout    => "They close with a click like a bank’s. Everyone has a turn."
  :hinges | :middling => "They take a drop of cooking oil, and have nothing more to say."
  :hinges | :thin     => "They sag a little, and everyone learns to lift before pulling."
  :lamp   | :stout    => "It’s too heavy to knock over, so it’s allowed to burn late."
  :lamp   | :middling => "It makes a circle of light that’s just wide enough for two hands."
  :lamp   | :thin     => "It gets too hot to hold, and is carried about in a fold of cloth."
  :plane  | :stout    => "It’s much too heavy to throw, and is declared to be a cargo plane."
  :plane  | :middling => "It flies all the way home, at the height of a child’s arm."
  :plane  | :thin     => "It’s so light that it very nearly flies, which is tested from a roof."
}
