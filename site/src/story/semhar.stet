// Semhar was born in Addis Ababa to Eritrean parents, and is deported in the war of 1998.
import ../rules/households { Need }
import ./orders { Order }

pub const story: List<Order> = [
  Order {
    need: Need { household: :semhar, kind: :trunk, from: 1994, until: 1999 },
    title: "wedding trunk",
    request: """
      I’m getting married, and we’ve no wardrobe. You can have it back in five years, when we do.
      My parents keep asking us to Asmara, but I was born here. Why would I ever leave?
      """,
    if_worn: """
      A mouse has got in, and been through my wedding dress. They’re saying odd things on the
      radio about the border.
      """,
    if_seen_through: """
      They came at night in 1998, and let me take one trunk. I kept it packed for twenty years. I
      was on the first flight back from Asmara. I did say that I’d return it.
      """,
    if_got_by: """
      They came at night in 1998. I’d had so little good of the trunk that most of our things
      weren’t in it, and I took it half empty. Still, it was something to sit on in Asmara. I did
      say that I’d return it.
      """,
    if_without: """
      There’s war with Eritrea, and Semhar has been put on a bus to the border with what she could
      hold. A neighbour has saved her photographs.
      """,
  },
  Order {
    need: Need { household: :semhar, kind: :hinges, from: 2018, until: 2021 },
    after: :had_it,
    title: "garden-gate hinges",
    request: """
      The deed to our house was in the lining of that trunk. The neighbour has kept the key all
      this time, but the gate has rusted off.
      """,
    if_worn: """
      So many people have come to see whether it’s really me that they’ve worn out the gate.
      """,
    if_seen_through: """
      I’ve taken the gate down, and the fence between us too. At our age, the neighbour and I
      can’t be bothered to walk round.
      """,
    if_got_by: """
      For a good while the gate was only propped there, and the goats had my mother’s roses. But
      it’s my own house. I’ve taken the gate down, and the neighbour and I talk over the fence.
      """,
    if_without: """
      Semhar has her house back, and a gap where the gate was. She still sleeps with her shoes
      beside the bed.
      """,
  },
  Order {
    need: Need { household: :semhar, kind: :tray, from: 2018, until: 2021 },
    after: :went_without,
    title: "homecoming tray",
    request: """
      You won’t remember me. I’ve been in Asmara for twenty years. The house is gone, but a
      neighbour kept my photographs, and I can’t go to thank her with empty hands.
      """,
    if_worn: """
      It has been to and fro across the lane every day. Neither of us will send it back empty.
      """,
    if_seen_through: """
      We’ve stopped sending dishes across the lane, because I’ve moved into her spare room. We’re
      up to 1996 in the photographs.
      """,
    if_got_by: """
      I stayed away whenever I had nothing fit to carry, so we’re still rather polite. She has me
      to coffee on Thursdays now, with empty hands. We’re only up to 1975 in the photographs.
      """,
    if_without: """
      Semhar collected her photographs, and stayed for one coffee. She rents a room in Gerji,
      among other people who came back.
      """,
  },
  Order {
    need: Need { household: :semhar, kind: :pan, from: 2021, until: 2024, is_keepsake: true },
    title: "two-city pan",
    request: """
      My son stayed in Asmara, and the road is shut again. We’ve agreed to roast our coffee at the
      same hour on Sundays. I’d like a pan that’s just for that.
      """,
    if_worn: """
      I let it burn through, waiting for the telephone to connect. He has had a daughter. I heard
      her sneeze.
      """,
    if_seen_through: """
      Four o’clock, every Sunday. I hold the telephone over the pan, so that my granddaughter can
      hear the beans crack. It’ll be hers, when the road opens.
      """,
    if_got_by: """
      We missed a great many Sundays, when I had nothing fit to roast in, and my son lost the
      habit. We manage one a month. I’m keeping the pan for my granddaughter, who thinks that I
      live in the telephone.
      """,
    if_without: """
      Semhar telephones Asmara on Sundays, when the line is working. They mostly talk about the
      weather.
      """,
  },
]
