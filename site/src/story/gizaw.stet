// Gizaw is a weaver from the Gamo highlands, who works in Shiro Meda.
import ../rules/households { Need }
import ./orders { Order }

pub const story: List<Order> = [
  Order {
    need: Need { household: :gizaw, kind: :sign, from: 1994, until: 1997 },
    title: "shawl sign",
    request: """
      A trader buys my shawls for thirty birr and sells them for ninety, at the end of my own
      lane. If I had a sign, people could walk the last fifty steps.
      """,
    if_worn: """
      The arrow has dropped off, and my customers are all going to the coffin maker’s. He sends
      them on, most of them.
      """,
    if_seen_through: """
      They all know the way now. I’ve paid off the loom, and sent to Chencha for my wife and boy.
      The trader has asked me for a job.
      """,
    if_got_by: """
      For much of the time there was nothing to show them the way, and the trader had those. But
      enough of them came. I still owe on the loom, and I’ve sent to Chencha for my wife and boy
      anyway.
      """,
    if_without: """
      Gizaw still weaves for the trader, and owes him for the thread. His wife and son remain in
      Chencha, two days away.
      """,
  },
  Order {
    need: Need { household: :gizaw, kind: :lamp, from: 1997, until: 2003 },
    after: :had_it,
    title: "loom lamp",
    request: """
      I have more orders than daylight. I want to weave the borders after supper, so that the boy
      can go to school and not sit at the loom.
      """,
    if_worn: """
      I took green for blue by this light, through a whole wedding order. Now everyone is asking
      for it.
      """,
    if_seen_through: """
      My son has finished school without once throwing a shuttle for money. We have electricity,
      and I can see every mistake that I ever made.
      """,
    if_got_by: """
      Whenever I had no good light to work by, the boy had to take his turn at the loom. He has got
      through school, near the bottom, with a weaver’s shoulders. We have electricity now.
      """,
    if_without: """
      Gizaw’s son left school to help with the orders. He’s quick at the loom, and draws patterns
      of his own on the wall.
      """,
  },
  Order {
    need: Need { household: :gizaw, kind: :lorry, from: 1997, until: 2000 },
    after: :went_without,
    title: "lorry for Chencha",
    request: """
      My boy didn’t know me at Meskel. I want to send him a lorry, like the one that I come home
      on, so he has something to remember me by.
      """,
    if_worn: """
      It has come all the way back from Chencha, with a message. He says that his father is to
      mend it. His father!
      """,
    if_seen_through: """
      He drove it to the road every day to wait for me. My wife couldn’t stand it, and has brought
      him to Addis. We’re three in one room, and I’m very happy.
      """,
    if_got_by: """
      He went a long time with nothing fit to drive, and that’s longer at his age. My wife has
      brought him to Addis. He calls me Mister Gizaw, but he does sit next to me.
      """,
    if_without: """
      Gizaw’s son has been sent to Addis to learn the loom. They work side by side, and are very
      polite to each other.
      """,
  },
  Order {
    need: Need { household: :gizaw, kind: :stove, from: 2006, until: 2009 },
    title: "dye stove",
    request: """
      By our calendar it’ll be the year 2000 next September, and the whole country wants green,
      yellow and red. I’ll be boiling dye day and night for two years.
      """,
    if_worn: """
      The bottom has gone, and the lane is running in the national colours. We’re four hundred
      shawls behind.
      """,
    if_seen_through: """
      I saw our shawls on television at midnight, a whole stadium of them. We have six looms now.
      My hands are nearly their own colour again.
      """,
    if_got_by: """
      I couldn’t keep the dye on the boil all through, and the big order went elsewhere. But I saw
      one of our shawls on television, near the back. I’m almost sure. We have a second loom now.
      """,
    if_without: """
      The Millennium shawls were printed in a factory overseas, from one of Gizaw’s patterns. They
      even copied his mistake.
      """,
  },
  Order {
    need: Need { household: :gizaw, kind: :pan, from: 2012, until: 2015 },
    title: "send-off pan",
    request: """
      My sister has won the visa lottery, or will once the papers come. She can’t roast coffee.
      Our mother won’t let her go to America like that.
      """,
    if_worn: """
      She has burned through the pan, and the papers still haven’t come. Our mother calls both of
      these progress.
      """,
    if_seen_through: """
      It was over her baggage allowance, so here it is. She telephoned from Washington. She has
      set off the smoke alarm, and met every Ethiopian in the building.
      """,
    if_got_by: """
      It was over her baggage allowance, so here it is. She missed so many lessons for want of a
      sound pan that she can only do very dark. In Washington they think that it’s meant.
      """,
    if_without: """
      Gizaw’s sister has gone to Washington. She drinks her coffee out of paper, walking. Her
      mother hasn’t been told.
      """,
  },
]
