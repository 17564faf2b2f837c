// What the page asks before it does something that the player might regret.
import widgets/dialog
import ./rules/ledger { Ledger }
import ./rules/serving
import ./story/people

pub data Question {
  title: Text,
  detail: Text,
  accept: Text,
  decline: Text? = none,
  is_destructive: Bool = true,
}

// Returns whether the player agreed.
pub fn ask(question: Question) -> Bool {
  await dialog.confirm(
    question.title,
    question.detail,
    accept: question.accept,
    decline: question.decline,
    is_destructive: question.is_destructive,
  )
}

pub const start_again = Question {
  title: "Start again?",
  detail: "This drum’s biography will be lost.",
  accept: "Fetch a new drum",
}

pub const replace_unreadable_save = Question {
  title: "Replace the saved game?",
  detail: "It can’t be read, and a new drum would take its place.",
  accept: "Replace it",
  decline: "Keep the save",
}

// It takes in whatever else was to be asked, so that the player only has to answer once.
pub fn lose_unplayed_moves(unplayed: Int, also: Question?) -> Question {
  loss = "{unplayed.with_noun("unplayed move", "unplayed moves")} would be lost."
  Question {
    title: "Lose the rest of the saved game?",
    detail: if also is some(other) { "{loss} {other.detail}" } else { loss },
    accept: "Lose the rest",
    decline: "Keep the save",
  }
}

// It's none if letting time pass would let down nobody who could be served.
pub fn send_them_away(ledger: Ledger) -> Question? {
  var sentences = List<Text>()
  names = serving.servable(ledger)
    .filter(visit => not visit.is_promised(ledger))
    .map(visit => people.of(visit.need.household).name)
  if not names.is_empty() {
    sentences.push("Still waiting: {names.join(", ")}. Whoever leaves now will have to do without.")
  }

  for visit in serving.promises_at_stake(ledger) {
    sentences.push("Your promise to {people.of(visit.need.household).name} would be broken.")
  }

  if sentences.is_empty() { return none }
  Question {
    title: "Send them away?",
    detail: sentences.join(" "),
    accept: "Send them away",
    decline: "Keep working",
    is_destructive: false,
  }
}
