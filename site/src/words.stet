// What the clerk says about an order and its tally.
import ./rules/look { Feature, Level }
import ./rules/orders { Order }
import ./rules/tally { Grade, Tally }

pub fn demand(order: Order) -> Text {
  request = order.request
  "Here lie {request.shown}. {multiple(request.times)}, please: pour me {request.spoken}."
}

table multiple(times: Int) -> Str {
  2    => "Double that"
  3    => "Triple that"
  else => "Eight times that"
}

// How the player's square differs from the clerk's.
pub fn differences(order: Order) -> List<Text> {
  Feature.all
    .filter(feature => order.look.level(feature) != :middle)
    .map(feature => describe(feature, order.look.level(feature)))
}

pub table describe(feature: Feature, level: Level) -> Text {
  :grain  | :low    => "shorter grains"
  :grain  | :middle => "the same grains"
  :grain  | :high   => "longer grains"
  :spread | :low    => "a tighter scatter"
  :spread | :middle => "the same scatter"
  :spread | :high   => "a wider scatter"
  :square | :low    => "a smaller square"
  :square | :middle => "the same square"
  :square | :high   => "a larger square"
}

pub fn caution(order: Order) -> Text { "Mind, you have {listed(differences(order))}." }

pub fn listed(items: [Text]) -> Text {
  last = items.last() else return ""
  before = items[..items.size - 1]
  if before.is_empty() { last } else { "{before.join(", ")} and {last}" }
}

pub fn announcement(tally: Tally) -> Text {
  if tally.grade() == :exact {
    return "You poured {tally.poured}. Exactly {tally.order.request.spoken}!"
  }

  "You poured {tally.poured}. That’s {tally.surplus().abs()} too {if tally.surplus() > 0 { "many" } else { "few" }}."
}

pub fn remark(tally: Tally) -> Text {
  choices = remarks(tally.grade(), tally.surplus() > 0)
  quip = choices[(tally.poured + tally.order.asked()) % choices.size]
  if tally.grade() == :exact { quip } else { "{signed_percent(tally.percent_off())}. {quip}" }
}

table remarks(grade: Grade, is_over: Bool) -> List<Text> {
  :exact | _     => ["I counted twice. I may have to sit down.", "Not a grain out. Are you after my job?"]
  :close | _     => [
    "The king will never notice.",
    "Near enough for the royal accounts.",
    "A fine eye. I shall use my good ink.",
  ]
  :fair  | true  => ["Generous, with someone else’s rice.", "The sparrows thank you.", "A heavy hand."]
  :fair  | false => ["Thrifty, but the king can count.", "A thin supper.", "The jar is not your own, you know."]
  :wide  | true  => ["This is how kingdoms go bankrupt.", "I asked for a portion, not a harvest."]
  :wide  | false => ["I shall record it as a famine.", "Did the mice get the rest?"]
}

// A miss of under half a percent is written 0%, with no sign.
pub fn signed_percent(percent: F64) -> Text { signed(percent.round().to_int_clamped()) }

pub fn signed(whole: Int) -> Text {
  if whole > 0 { "+{whole}%" } else if whole < 0 { "−{-whole}%" } else { "0%" }
}
