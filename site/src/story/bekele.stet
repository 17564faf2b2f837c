// Bekele is a tailor in Piassa.
import ../rules/households { Need }
import ./orders { Order }

pub const story: List<Order> = [
  Order {
    need: Need { household: :bekele, kind: :hinges, from: 1994, until: 2003 },
    title: "shutter hinges",
    request: """
      My shutter hangs on a bootlace, and behind it is a Singer that once made trousers for a
      minister. Good hinges, please. The secondhand clothes are coming, and I may not be able to
      pay twice.
      """,
    if_worn: """
      They’ve begun to sing at night, in a minor key. I have been turning collars, and taking in
      other countries’ jackets.
      """,
    if_seen_through: """
      Thieves tried every shutter in the street, and gave up at mine. Now the landlord is fitting
      roller doors, and people want suits again. I had the only machine left.
      """,
    if_got_by: """
      For years I couldn’t trust that shutter, so I slept in the shop with one arm through the
      Singer. I still have the machine, if not my back. The landlord is fitting roller doors, and a
      few people want suits again.
      """,
    if_without: """
      Someone cut the bootlace and took Bekele’s Singer. He goes from door to door with a needle
      now, still wearing a tie.
      """,
  },
  Order {
    need: Need { household: :bekele, kind: :sign, from: 2003, until: 2009 },
    after: :had_it,
    title: "shop sign",
    request: """
      The young men come home from America to be married, and can’t find me. I need a sign:
      BEKELE, MODERN TAILOR, SINCE THE EMPEROR.
      """,
    if_worn: """
      The rain has eaten MODERN. I’ve dressed eleven bridegrooms this season, so perhaps it wasn’t
      needed.
      """,
    if_seen_through: """
      I have a waiting list, and a tailor with a waiting list shouldn’t have a sign. It looks
      needy. Do something else with it.
      """,
    if_got_by: """
      Some seasons the bridegrooms could find me, and some they went to Bole. I have no waiting
      list, but I do have their fathers, who need letting out. They know the way by now.
      """,
    if_without: """
      The bridegrooms went to the new shops in Bole. Bekele makes school uniforms, and gives every
      one a hand-stitched buttonhole.
      """,
  },
  Order {
    need: Need { household: :bekele, kind: :trunk, from: 2003, until: 2009 },
    after: :went_without,
    title: "sewing trunk",
    request: """
      I carry my trade in a flour sack, and am sent to the back door. With a proper trunk, I’d be
      asked in at the front.
      """,
    if_worn: """
      It’s leaving a trail of buttons. A judge’s wife followed it, and gave me all her curtains to
      do.
      """,
    if_seen_through: """
      Six years of front doors, and last week I saw my own Singer in a dealer’s window. I had just
      enough. It still pulls to the left.
      """,
    if_got_by: """
      When I had a sound trunk it was the front door, and when I hadn’t it was the back. I’ve found
      my own Singer at a dealer’s, and have paid for the treadle. The rest is to follow, monthly.
      """,
    if_without: """
      Bekele saw his own Singer in a dealer’s window, and couldn’t meet the price. He goes in on
      Saturdays to oil it.
      """,
  },
  Order {
    need: Need { household: :bekele, kind: :lorry, from: 2012, until: 2015 },
    title: "toy lorry",
    request: """
      I’ve been left in charge of a grandson. He drives my good scissors round the floor, making a
      noise. Please give him something else to drive.
      """,
    if_worn: """
      He has been hauling stones to Djibouti, which is under my cutting table. I’m told that the
      axle is my fault.
      """,
    if_seen_through: """
      He wanted a tarpaulin for it, so I showed him how to hem. Now he has no time for the lorry.
      He’s seven, and his stitches are better than his father’s.
      """,
    if_got_by: """
      Whenever he had no lorry fit for the road, he went back to my scissors. They’ll never cut
      silk again. Still, he’s seven, and has sewn on a button, very firmly.
      """,
    if_without: """
      Bekele’s grandson was given a telephone to keep him quiet. It worked. He doesn’t come to the
      shop much.
      """,
  },
  Order {
    need: Need { household: :bekele, kind: :hinges, from: 2018, until: 2024, is_keepsake: true },
    title: "front-door hinges",
    request: """
      An Armenian made my front door, before the Italians came. It’s the last good door in Piassa,
      and I’d like it to see me out.
      """,
    if_worn: """
      It sticks again. Some men came and painted a red number on it, and wouldn’t say what they
      were counting.
      """,
    if_seen_through: """
      They pulled down Piassa in a month. I lifted the door off your hinges, and took both. It
      stands in my new flat, on the sixth floor, leading nowhere.
      """,
    if_got_by: """
      They pulled down Piassa in a month. My door had dragged for too many years, and it split as I
      lifted it. I saved the half with your hinges on. It’s my table now, on the sixth floor.
      """,
    if_without: """
      Old Piassa has been pulled down. Bekele’s door had rusted to its frame, and he had to leave
      it there.
      """,
  },
]
