// Hirut is fifteen when the drum is opened, and lives in Kolfe.
import ../rules/households { Need }
import ./orders { Order }

pub const story: List<Order> = [
  Order {
    need: Need { household: :hirut, kind: :lamp, from: 1994, until: 1997 },
    title: "homework lamp",
    request: """
      By the time I’ve fetched the water and baked, it’s dark. The leaving exam is in three years.
      I only need two hours a night, and a very small flame.
      """,
    if_worn: """
      It smokes so much that I go to school with a black nose. I came first in biology, so the
      others have started blacking theirs.
      """,
    if_seen_through: """
      I passed! They read out the names, and my mother ululated in the headmaster’s ear. I have a
      place to study nursing in Gondar.
      """,
    if_got_by: """
      There were a lot of nights when I had nothing to read by. They read out the names, and mine
      was the very last. It’s still a place in Gondar, and my mother still ululated.
      """,
    if_without: """
      Hirut missed the pass mark by one subject. She says that she’ll sit it again, when she has
      found the fee.
      """,
  },
  Order {
    need: Need { household: :hirut, kind: :trunk, from: 1997, until: 2000 },
    after: :had_it,
    title: "college trunk",
    request: """
      It’s two days to Gondar, and everything goes on the roof of the bus. My mother has dried
      enough food for three years. I need a trunk.
      """,
    if_worn: """
      It fell off the bus in the Blue Nile gorge, and got to the bottom before we did. I’ve
      delivered my first baby. We both cried.
      """,
    if_seen_through: """
      It’s been my desk, my cupboard and once a cot. I’m a midwife now, with a real cupboard. You
      may call me Sister.
      """,
    if_got_by: """
      I didn’t always have anywhere safe for my things, and the mice had a term’s food and most of
      anatomy. I sat that twice. But I’m a midwife, and the babies don’t ask about marks.
      """,
    if_without: """
      Hirut’s books got soaked on the bus to Gondar. She copied out a friend’s by hand, and has
      qualified as a midwife, knowing them by heart.
      """,
  },
  Order {
    need: Need { household: :hirut, kind: :tray, from: 1997, until: 2000 },
    after: :went_without,
    title: "street tray",
    request: """
      Night school costs twenty birr a month. If I had a tray, I could sell tissues and chewing
      gum at the traffic lights. I haven’t given up.
      """,
    if_worn: """
      The small coins are falling through. I can get through a page of chemistry at each green
      light.
      """,
    if_seen_through: """
      I passed at the second try, and the midwifery school has taken me. I never want to see
      chewing gum again.
      """,
    if_got_by: """
      I could only pay for night school in the months when I had a tray worth carrying. I scraped
      through, and the midwifery school has taken me from its reserve list. I’ll catch up.
      """,
    if_without: """
      Hirut took work mopping a maternity ward. The matron found her reading the charts, and is
      paying for her training.
      """,
  },
  Order {
    need: Need { household: :hirut, kind: :stove, from: 2006, until: 2012 },
    title: "clinic stove",
    request: """
      I run the health post in Kolfe now. When the power goes, I can’t boil my instruments, and
      the babies won’t wait. There’s seldom any money for repairs.
      """,
    if_worn: """
      I’ve been propping the pot on a bedpan. We had twins on Sunday in the dark, and they’re both
      called Light.
      """,
    if_seen_through: """
      Eleven hundred births, and not one fever from an instrument. They’ve sent us a generator at
      last. Some of those children pass your stall on the way to school.
      """,
    if_got_by: """
      When I had a stove to rely on, we worked through the power cuts. When I hadn’t, it was a taxi
      across town. Six hundred births, and I do think about the others. They’ve sent a generator.
      """,
    if_without: """
      When the power fails in Kolfe, Hirut sends the mothers across town by taxi. She has
      delivered nine babies on the back seat.
      """,
  },
  Order {
    need: Need { household: :hirut, kind: :can, from: 2020, until: 2022 },
    title: "hand-washing can",
    request: """
      Stand back, please, further than that. Everyone who comes to my gate has to wash their
      hands, and we have no tap there. It’ll be pouring from dawn to dusk.
      """,
    if_worn: """
      Three hundred pairs of hands a day have done this. The boy who pours is one that I
      delivered.
      """,
    if_seen_through: """
      We never closed, not for a day. They’ve run a pipe to the gate now. I train the young
      midwives, and tell them all about doing homework in the dark.
      """,
    if_got_by: """
      For too much of it we had only a jug and a bucket, and had to shut in the afternoons. But we
      opened every morning, and nobody went in unwashed. They’ve run a pipe to the gate now.
      """,
    if_without: """
      The health post had to close for two months, when Hirut caught the virus herself. She’s back
      at work, and takes the stairs slowly.
      """,
  },
]
