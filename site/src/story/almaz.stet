// Almaz sells coffee in Kirkos.
import ../rules/households { Need }
import ./orders { Order }

pub const story: List<Order> = [
  Order {
    need: Need { household: :almaz, kind: :tray, from: 1994, until: 2000 },
    title: "coffee tray",
    request: """
      I carry coffee up to the clerks at the railway office, two cups at a time, and the second is
      always cold. With a tray I could carry twelve.
      """,
    if_worn: """
      It dripped on the stationmaster’s timetable. He says it’s the first thing to arrive early
      all year. He has ordered a cup every morning since.
      """,
    if_seen_through: """
      Six years of stairs, and I saved a coin on every one. I’ve rented a doorway and four stools.
      Take the tray back. From now on they can come to me.
      """,
    if_got_by: """
      There were whole years when I had no tray that I could trust, and the top floor took to tea.
      I’ve rented a doorway, but it’s a narrow one, and the four stools are borrowed.
      """,
    if_without: """
      A canteen opened at the railway office, with a trolley. Almaz couldn’t keep up two cups at a
      time, and has given up the round.
      """,
  },
  Order {
    need: Need { household: :almaz, kind: :pan, from: 2000, until: 2006 },
    after: :had_it,
    title: "roasting pan",
    request: """
      Nobody stops at a doorway unless they smell something. Make me a pan, and I’ll roast the
      beans where the wind is.
      """,
    if_worn: """
      The beans fell through into the coals, and the smoke brought in half the street. It was my
      best morning yet, but I can’t afford another.
      """,
    if_seen_through: """
      Four stools became twenty. A taxi driver sat on the same one for three years before he said
      why. He gave me an electric roaster instead of a ring.
      """,
    if_got_by: """
      Some years the street could smell my coffee, and some years it walked by. Four stools became
      seven. One taxi driver came either way, so I’ve married him. His sister has a roaster.
      """,
    if_without: """
      Almaz buys her beans ready roasted. The doorway pays its rent and no more, but a taxi driver
      who parks there has married her.
      """,
  },
  Order {
    need: Need { household: :almaz, kind: :lamp, from: 2000, until: 2003 },
    after: :went_without,
    title: "bus-stop lamp",
    request: """
      I sell roasted barley at the bus stop now, after dark. People won’t buy what they can’t see.
      It’s a small thing I’m asking this time.
      """,
    if_worn: """
      The kerosene is getting into the barley. One taxi driver goes on buying it, and swears that
      he likes the taste.
      """,
    if_seen_through: """
      The drivers called it the Lamp Stop, and now the conductors do too. One driver has married
      me. I’m going back to coffee, in daylight.
      """,
    if_got_by: """
      On the nights when I had a good light I sold out, and on the others I ate the stock. One
      driver stopped even in the dark. I’ve married him, and I’m going back to coffee.
      """,
    if_without: """
      Almaz sold barley by the headlights of whatever was passing. One taxi took to waiting there
      with its lights on, and she has married the driver.
      """,
  },
  Order {
    need: Need { household: :almaz, kind: :stove, from: 2009, until: 2015 },
    title: "roadside stove",
    request: """
      They’re digging up every road in Kirkos, and every man with a shovel wants coffee. I hear a
      railway is next. If it is, this stove will never go out.
      """,
    if_worn: """
      I’ve burned the bottom out of it. The Chinese foreman has learned three words of Amharic,
      and all three are ways to ask for more coffee.
      """,
    if_seen_through: """
      The light railway opened, and I rode it from end to end. I told the whole carriage that it
      was built on my coffee. The crews have gone, so here’s your stove.
      """,
    if_got_by: """
      The light railway has opened. For a good part of the digging I couldn’t keep a pot on the
      boil, so I can only claim two of the stations. I get off at both.
      """,
    if_without: """
      The light railway has opened. Its crews drank their coffee at another woman’s stove, and
      Almaz was paid to wash the cups.
      """,
  },
  Order {
    need: Need { household: :almaz, kind: :tray, from: 2021, until: 2024, is_keepsake: true },
    title: "wedding tray",
    request: """
      My niece is engaged, and in no hurry. The shops are full of shiny trays. I want her to
      have one that has been somewhere.
      """,
    if_worn: """
      She has been practising on it, on all his aunts. Mend it before the wedding, or they’ll talk
      of nothing else.
      """,
    if_seen_through: """
      She poured all three rounds at the wedding and didn’t spill a drop. It hangs on her wall
      now. You won’t be getting this one back.
      """,
    if_got_by: """
      She went so long without a tray fit to practise on that she slopped the third round on his
      eldest aunt. They’re married anyway. She’s keeping it, behind the kitchen door.
      """,
    if_without: """
      Almaz’s niece was married with a tray from Dubai. It’s very shiny, Almaz says, and leaves
      it at that.
      """,
  },
]
