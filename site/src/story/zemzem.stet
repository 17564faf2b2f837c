// Zemzem fries sambusas beside the Anwar Mosque.
import ../rules/households { Need }
import ./orders { Order }

pub const story: List<Order> = [
  Order {
    need: Need { household: :zemzem, kind: :stove, from: 1994, until: 2000 },
    title: "sambusa stove",
    request: """
      My husband left me three children and his mother’s recipe for sambusas. I fry them over
      three stones. Give me a real stove, and in two years there’ll be a queue.
      """,
    if_worn: """
      The coals dropped out just before sunset in Ramadan, with forty people waiting. They all
      stayed. That’s how I knew that I had a business.
      """,
    if_seen_through: """
      I worked it out: two hundred thousand sambusas. All three children are in school shoes, and
      I’ve bought a gas ring. Let someone else start on this.
      """,
    if_got_by: """
      I was cooking over three stones for longer than I liked, and the queue came and went. The
      children are all in school, with two pairs of shoes among them. I’ve found a secondhand gas
      ring, so take this.
      """,
    if_without: """
      Three stones burn a lot of wood. Zemzem’s eldest, Nuru, has left school to carry it, and her
      eyes are bad from the smoke.
      """,
  },
  Order {
    need: Need { household: :zemzem, kind: :tray, from: 2000, until: 2006 },
    after: :had_it,
    title: "delivery tray",
    request: """
      The cloth merchants are too grand to queue. My son Nuru will take the sambusas round to them
      after school, on his head.
      """,
    if_worn: """
      The oil is coming through, and Nuru’s hair has never looked better. He knows the price of
      every cloth in the market now.
      """,
    if_seen_through: """
      Nuru corrected a merchant’s sums while the man was chewing. He keeps the books for five
      shops now, and is too grand to carry a tray.
      """,
    if_got_by: """
      Nuru could only do the round when he had a tray that was fit for it, and half the merchants
      found another boy. One who stayed lets him do the books now, and pays in remnants.
      """,
    if_without: """
      The cloth merchants get their sambusas from someone who delivers. Zemzem keeps her queue,
      and Nuru takes the money.
      """,
  },
  Order {
    need: Need { household: :zemzem, kind: :pan, from: 2000, until: 2003 },
    after: :went_without,
    title: "spice pan",
    request: """
      I can’t stand over that smoke all day any more. I could toast spices for other cooks, on a
      few coals, if I had a little pan.
      """,
    if_worn: """
      The fenugreek is falling through. Two restaurants buy from me now, and each thinks that it’s
      the only one.
      """,
    if_seen_through: """
      The restaurants paid well enough to send Nuru back to school. He’s the tallest in his class
      by three years. The mill does my toasting now.
      """,
    if_got_by: """
      There were too many weeks when I couldn’t toast anything, and one restaurant gave up on me.
      The other paid enough to put Nuru in night school. The mill can do my toasting now.
      """,
    if_without: """
      Zemzem sorts lentils for a wholesaler. Nuru has taught himself bookkeeping from the backs of
      the sacks.
      """,
  },
  Order {
    need: Need { household: :zemzem, kind: :hinges, from: 2006, until: 2012 },
    title: "shop hinges",
    request: """
      Nuru has found me a shop. It’s as wide as I am, but it has a door, or it will when the door
      is attached.
      """,
    if_worn: """
      The door came off in the tax inspector’s hand. He was so ashamed that he forgot what he’d
      come for.
      """,
    if_seen_through: """
      They’re building a shopping centre where our row was. Anyone who had a door gets a place in
      it. A curtain wouldn’t have counted!
      """,
    if_got_by: """
      They’re building a shopping centre, with a place for anyone who had a door. Mine wasn’t
      always hanging when the clerk came round, so I’m in the basement, behind the stairs.
      """,
    if_without: """
      A shopping centre is going up on Zemzem’s row. Her shop had only a curtain, so it wasn’t on
      the list, and she’s back on the pavement.
      """,
  },
  Order {
    need: Need { household: :zemzem, kind: :stove, from: 2018, until: 2022 },
    title: "standby stove",
    request: """
      The children bought me an electric fryer, and it’s lovely on the days when there’s
      electricity. I’d like something for the others. I’ve nothing put by for a bad year.
      """,
    if_worn: """
      I’ve worn it out, and the fryer is still like new. My granddaughter folds the corners now,
      and hers are neater than mine.
      """,
    if_seen_through: """
      It saw us through the power cuts, and the year when nobody came out. My granddaughter has
      the recipe now. I sit by the door and find fault.
      """,
    if_got_by: """
      It saw us through some of the power cuts, and through the others we sat and looked at the
      fryer. We only open three days a week now. My granddaughter has the recipe, and four days to
      practise.
      """,
    if_without: """
      Between the power cuts and the year when nobody came out, Zemzem stopped frying. She has
      written down the recipe, leaving out one thing.
      """,
  },
]
