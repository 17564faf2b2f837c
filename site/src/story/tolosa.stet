// Tolosa grows vegetables on the bank of the Akaki river.
import ../rules/households { Need }
import ./orders { Order }

pub const story: List<Order> = [
  Order {
    need: Need { household: :tolosa, kind: :can, from: 1994, until: 2003 },
    title: "watering can",
    request: """
      I water four hundred cabbages with a paint tin. A can with a rose would let me raise
      seedlings. The old men say that dry years are coming, and then I’d use it day and night.
      """,
    if_worn: """
      It waters the path, my feet, and then the cabbages. I’ve put in a row of onions along the
      path, so nothing is lost.
      """,
    if_seen_through: """
      Three dry years, and mine was the only green plot on the river. The neighbours and I have
      bought a pump together. My arms are longer than they were.
      """,
    if_got_by: """
      For too many seasons it was the paint tin or nothing, and I lost the top beds. But I saved
      enough seedlings to go on with. The neighbours are buying a pump, and I have the smallest
      share.
      """,
    if_without: """
      The dry years took Tolosa’s seedlings. His wife keeps the plot going, and he has found night
      work guarding a warehouse.
      """,
  },
  Order {
    need: Need { household: :tolosa, kind: :hinges, from: 2003, until: 2009 },
    after: :had_it,
    title: "seed-store hinges",
    request: """
      We’re a cooperative now, with a stamp. We have a seed store too, and the goats have found
      out that it has no door.
      """,
    if_worn: """
      A goat has been leaning on them all year. We have thirty members, and I’ve been made
      chairman because I was late to the meeting.
      """,
    if_seen_through: """
      We lent seed to sixty families out of that door. The ministry has built us a concrete store,
      and put its own name on it.
      """,
    if_got_by: """
      In the years when the door would shut we lent seed, and in the others we fed goats. It comes
      to twenty families, and some very fine goats. The ministry has sent us a steel box.
      """,
    if_without: """
      The goats had the cooperative’s seed two years running. The members each keep their own now,
      under the bed.
      """,
  },
  Order {
    need: Need { household: :tolosa, kind: :lamp, from: 2003, until: 2009 },
    after: :went_without,
    title: "night lamp",
    request: """
      I guard a warehouse in the dark. I don’t know what’s in it. With a lamp, I could at least
      see what I’m walking into.
      """,
    if_worn: """
      It goes out whenever I hear something. I’ve been growing tomatoes behind the guard hut, in
      oil tins.
      """,
    if_seen_through: """
      The owner saw my lamp moving about at midnight, and caught me weeding. He has made me his
      gardener, and I work in the day.
      """,
    if_got_by: """
      I had a good light on some nights, and learned the rest of the yard with my shins. The owner
      has found my tomatoes. I’m his gardener two mornings a week, and still his guard.
      """,
    if_without: """
      Tolosa fell into the loading bay one night. He has gone back to the plot with a limp, and
      plants what he can reach.
      """,
  },
  Order {
    need: Need { household: :tolosa, kind: :lorry, from: 2009, until: 2012 },
    title: "cabbage lorry",
    request: """
      My youngest, Chaltu, watches the lorries on the Djibouti road all day. I offered her a doll,
      and she asked how much it could carry.
      """,
    if_worn: """
      She overloaded it with a turnip. She has fined her brother for it, since he was driving.
      """,
    if_seen_through: """
      She’s sent it back because she’s busy. She rides to market with me, and argues with the
      brokers about the freight. I get better prices when she comes.
      """,
    if_got_by: """
      Chaltu says that she went too long with nothing on the road, and you can’t run a business
      like that. She does ride to market with me now and then, to count the cabbages on and off.
      """,
    if_without: """
      Chaltu made her own lorry out of wire and bottle tops. She charges the other children to
      push it.
      """,
  },
  Order {
    need: Need { household: :tolosa, kind: :can, from: 2015, until: 2024, is_keepsake: true },
    title: "balcony can",
    request: """
      The city has come out and covered our fields. They gave me a paper, and a flat on the fourth
      floor. It has a balcony. I thought perhaps some kale.
      """,
    if_worn: """
      It drips on the balcony below. The lady there came up to complain, and went down with six
      seedlings.
      """,
    if_seen_through: """
      Every balcony on our block is green, and the roof too. You can see it from the ring road.
      The can goes from floor to floor, and I couldn’t get it back if I tried.
      """,
    if_got_by: """
      Some years I could water properly, and some years I used a cup. The kale never spread beyond
      our own balcony, but there’s enough for Sundays. I’ll keep the can. My arm is used to it.
      """,
    if_without: """
      Tolosa sits on his balcony in the evenings. He can point out where each of his beds was,
      under the car park.
      """,
  },
]
