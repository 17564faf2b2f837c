// What each caller says of the wait for a promised thing. It has to suit any of their orders.
import ../rules/households { Household }

pub fn remark(household: Household, years: Int) -> Text {
  wait = if years == 1 { "a year" } else { "{years} years" }
  match household {
    :almaz =>
      "It’s been {wait}, you know. I never kept anyone waiting longer than it takes water to boil."
    :dawit => "That’s a delay of {wait}. At the airport, they’d have given me a sandwich by now."
    :zemzem => "You said to come back, and that was {wait} ago. I’m not complaining. I’m only telling everyone."
    :bekele => "I make it {wait}. I have been saying ‘next Tuesday’ to customers all my life, so I know a master when I meet one."
    :tolosa => "We planted this one {wait} ago. I don’t dig things up to see how they’re doing, but I do come and look."
    :hirut => "I’ve counted, and it’s {wait}. In my textbooks, nothing is supposed to take more than nine months."
    :semhar => "Is it only {wait}? Never mind, I can wait. I just like to see that my name is still written down somewhere."
    :gizaw => "I know that good work goes a thread at a time. But after {wait}, I should like to see the first thread."
    :tsehay => "You have it in your book, and I have it in mine. Mine has a column for arrears, and it says {wait}."
  }
}

expect Set.of(Household.all.map(household => remark(household, 3))).size == 9
expect remark(:hirut, 1).starts_with("I’ve counted, and it’s a year.")
