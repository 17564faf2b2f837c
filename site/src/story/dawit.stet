// Dawit is six when the drum is opened, and lives in Teklehaimanot.
import ../rules/households { Need }
import ./orders { Order }

pub const story: List<Order> = [
  Order {
    need: Need { household: :dawit, kind: :plane, from: 1994, until: 1997 },
    title: "toy plane",
    request: """
      I have fifteen cents and a tooth. I want the one that goes over our house on Tuesdays.
      """,
    if_worn: """
      It crashed in Nairobi. Nairobi is the drain behind our house. All the passengers are fine
      except one beetle.
      """,
    if_seen_through: """
      I’m nine now, so I don’t play. I bent the wings eleven ways to see which fell slowest. My
      teacher says that’s called physics, and there’s more of it.
      """,
    if_got_by: """
      A lot of the time I had nothing to fly, so I sat and waited, like a real pilot. I’m nine now.
      I asked my teacher what keeps them up, and she says it’s physics, and to sit down.
      """,
    if_without: """
      Dawit has stopped looking up on Tuesdays. He spends his afternoons at the tyre mender’s,
      handing up the levers.
      """,
  },
  Order {
    need: Need { household: :dawit, kind: :lamp, from: 2003, until: 2006 },
    after: :had_it,
    title: "study lamp",
    request: """
      The airline’s school wants top marks in physics. We have one bulb, and my grandmother has
      it. Do you remember me? I was the plane.
      """,
    if_worn: """
      It leaked on chapter nine. I can see through the page to chapter ten, which saves time.
      """,
    if_seen_through: """
      Second in the whole district! The airline says to come back when I’ve worked on real
      engines. I can wait. I’ve been waiting since I was six.
      """,
    if_got_by: """
      I only had a proper light for part of the syllabus, so don’t ask me about magnets. I passed
      by one point. The airline says to go and work on real engines, and then they’ll see.
      """,
    if_without: """
      Dawit studied under a street light, and missed the mark by four points. He has found work
      sweeping a garage.
      """,
  },
  Order {
    need: Need { household: :dawit, kind: :sign, from: 2003, until: 2006 },
    after: :went_without,
    title: "tyre-shop sign",
    request: """
      I’ve got a pump, a basin and a bit of kerb. All I need is a sign that says GOMISTA, and I’m
      a business.
      """,
    if_worn: """
      A minibus backed into it, and got a puncture. I charged him full price.
      """,
    if_seen_through: """
      A garage owner read your sign every day for three years, and at last he had a flat. He
      watched me work, and he’s taken me on.
      """,
    if_got_by: """
      Some of the time they could tell that I was a business, and the rest I was a boy with a
      basin. A garage owner did stop in the end. He’s going to try me on Saturdays.
      """,
    if_without: """
      The minibuses drove past Dawit’s bit of kerb without seeing it. He has sold the pump, and
      sweeps a garage.
      """,
  },
  Order {
    need: Need { household: :dawit, kind: :trunk, from: 2009, until: 2015 },
    title: "tool chest",
    request: """
      The garage by the airport will make me a mechanic if I bring my own tools, in something that
      locks. They’re often late with the wages, so make it last.
      """,
    if_worn: """
      My ten-millimetre spanner got out through this corner. I had an airport tug in pieces last
      week, and had no parts left over.
      """,
    if_seen_through: """
      I mended a tug on the apron, with a chief engineer watching. I start in the hangar on
      Monday. They issue a red chest on wheels, but I’ll miss this one.
      """,
    if_got_by: """
      For years I had nowhere safe for my tools, and did more borrowing than mending. The hangar
      has taken me on, but only to change wheels. Still, they’re the wheels of aeroplanes.
      """,
    if_without: """
      Dawit’s tools went missing one at a time. He drives a taxi from the airport now, and knows
      every aircraft by its sound.
      """,
  },
  Order {
    need: Need { household: :dawit, kind: :plane, from: 2021, until: 2024, is_keepsake: true },
    title: "second plane",
    request: """
      My daughter is four, and has a plastic one that sings. I can’t bear it. I’ve brought fifteen
      cents, and she’ll owe you the tooth.
      """,
    if_worn: """
      It came down in the same drain that I used to play in. She calls it Guangzhou.
      """,
    if_seen_through: """
      She sleeps with it, wings and all. Her first tooth came out on Tuesday, and she says it’s
      yours.
      """,
    if_got_by: """
      She went so long without one that was fit to fly that the plastic one still gets the pillow.
      Yours has the foot of the bed, and she won’t part with it. Nor with the tooth.
      """,
    if_without: """
      The plastic plane has stopped singing. Dawit knows how to mend it, and hasn’t told anyone.
      """,
  },
]
