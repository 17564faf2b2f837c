// The nine households, and how the thirty years treat them.
import ./kinds { Kind }
import ./square { Year }

pub type Household = almaz | dawit | zemzem | bekele | tolosa | hirut | semhar | gizaw | tsehay

// `pace` is how hard a household uses its things, as a percentage of steady use.
pub table Circumstance | pace: Size {
  steady               | 100
  busy                 | 200
  poor                 | 100
  away                 | 0
}

pub table circumstance(household: Household, year: Int) -> Circumstance {
  :almaz  | 2012..=2014 => :busy
  :dawit  | 2012..=2013 => :poor
  :zemzem | 1996..=1997 => :busy
  :zemzem | 2020..=2021 => :poor
  :bekele | 1999..=2001 => :poor
  :tolosa | 2000..=2002 => :busy
  :hirut  | 2008..=2009 => :poor
  :hirut  | 2020..=2021 => :busy
  :semhar | 1998..=2017 => :away
  :gizaw  | 2006..=2007 => :busy
  :tsehay | 1999..=2002 => :busy
  _       | _           => :steady
}

// A household wants a thing from one year until another. It brings the thing back afterward,
// unless that has become a keepsake.
pub data Need {
  household: Household,
  kind: Kind,
  from: Year,
  until: Year,
  is_keepsake: Bool = false,
} where from < until
