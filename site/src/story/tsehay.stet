// Tsehay is the treasurer of an iddir, a neighborhood's burial society, in Lideta.
import ../rules/households { Need }
import ./orders { Order }

pub const story: List<Order> = [
  Order {
    need: Need { household: :tsehay, kind: :stove, from: 1994, until: 2003 },
    title: "iddir stove",
    request: """
      I keep the purse for our iddir. When one of us dies, the rest cook for three days. We need a
      stove that can go from house to house. The young ones have started falling ill, and I’m
      afraid it’ll be busy.
      """,
    if_worn: """
      It hasn’t been cold for more than a week. We used to bury the old. Mend it today, please,
      because it’s wanted tomorrow.
      """,
    if_seen_through: """
      It went to two hundred and twelve houses, and no family mourned hungry. They say that the
      medicine is coming at last. I would like never to see this stove again.
      """,
    if_got_by: """
      There were years when we had no stove to count on, and had to hire one, and some families
      mourned on cold bread. The purse is thin, but it isn’t empty. They say that the medicine is
      coming at last.
      """,
    if_without: """
      The iddir hired a stove for each funeral, and there were so many that the purse ran out.
      Tsehay sold her earrings, and entered them as a donation.
      """,
  },
  Order {
    need: Need { household: :tsehay, kind: :tray, from: 2003, until: 2009 },
    after: :had_it,
    title: "bread tray",
    request: """
      We’ve voted to do something for the living. There are forty orphans in our lanes, and we
      mean to give them bread before school.
      """,
    if_worn: """
      The big ones have been sliding down the church steps on it. I had to pretend to be angry.
      """,
    if_seen_through: """
      Thirty-one of the forty are still in school, and one is a baker, who brings the bread in his
      own van. He won’t take my money.
      """,
    if_got_by: """
      The bread went round whenever we had something fit to carry it on. Nineteen of the forty are
      still in school, and I have the names of the others. The baker will deliver from now on.
      """,
    if_without: """
      The iddir hands out its bread from a sack, when there’s someone to carry it. Tsehay knows
      which children don’t come.
      """,
  },
  Order {
    need: Need { household: :tsehay, kind: :hinges, from: 2003, until: 2009 },
    after: :went_without,
    title: "cash-box hinges",
    request: """
      We’re starting again, at two birr a month. People would give more readily if the lid of the
      cash box stayed on.
      """,
    if_worn: """
      I’ve worn them out by opening it to count. It comes to a little more each time.
      """,
    if_seen_through: """
      We have so much that we’ve opened a bank account. At the meeting they gave me a small
      parcel, and it was my own earrings.
      """,
    if_got_by: """
      People gave in the years when the lid stayed on, and in the others they had left their money
      at home. We have just enough for a bank account. At the meeting they gave me back one of my
      earrings.
      """,
    if_without: """
      Tsehay keeps the iddir’s money in her headscarf. Half of the members have joined a richer
      one up the hill.
      """,
  },
  Order {
    need: Need { household: :tsehay, kind: :plane, from: 2015, until: 2018 },
    title: "meeting-day plane",
    request: """
      They cleared our lanes, and scattered us over five condominiums. We still meet monthly, but
      the young mothers won’t come unless the children have something to fight over.
      """,
    if_worn: """
      It was thrown at the auditor. Attendance has never been better.
      """,
    if_seen_through: """
      The children dragged their parents to every meeting, and now the parents run the iddir, on
      their telephones. I’ve handed over the purse. It balanced.
      """,
    if_got_by: """
      When there was nothing worth fighting over, the children stayed at home, and so did their
      mothers. We’re forty households now, where we were two hundred. It’s a quorum. I’ve handed
      over the purse.
      """,
    if_without: """
      Nine old women came to the iddir’s last meeting. Tsehay took the minutes as usual.
      """,
  },
  Order {
    need: Need { household: :tsehay, kind: :lamp, from: 2021, until: 2024, is_keepsake: true },
    title: "vigil lamp",
    request: """
      I have arranged four hundred funerals, and I’m not leaving mine to amateurs. I want a real
      flame at it. I’ll keep it by the bed until then.
      """,
    if_worn: """
      I’ve outlasted it. That’s very awkward, when everything else is ready.
      """,
    if_seen_through: """
      If you’re reading this, it went off as I planned, and the lamp burned for all three nights.
      It belongs to the iddir now. You’ll find your fee enclosed.
      """,
    if_got_by: """
      If you’re reading this, it went off nearly as I planned. I had learned not to count on your
      lamp, so I ordered candles too, and it had just the last night. The iddir will keep it. The
      candles have come off your fee.
      """,
    if_without: """
      Tsehay has died, at eighty-two. The power failed at the wake, and three hundred people held
      up their telephones.
      """,
  },
]
