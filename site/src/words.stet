// What the clerk says about an order.
import ./rules/look { Feature, Level }
import ./rules/orders { Order }

pub fn demand(order: Order) -> Text {
  request = order.request
  "Here lie {request.shown}. {multiple(request.times)}, please: pour me {request.spoken}."
}

table multiple(times: Int) -> Str {
  2    => "Double that"
  3    => "Triple that"
  else => "Eight times that"
}

// How the player's square differs from the clerk's.
pub fn differences(order: Order) -> List<Text> {
  Feature.all
    .filter(feature => order.look.level(feature) != :middle)
    .map(feature => describe(feature, order.look.level(feature)))
}

pub table describe(feature: Feature, level: Level) -> Text {
  :grain  | :low    => "shorter grains"
  :grain  | :middle => "the same grains"
  :grain  | :high   => "longer grains"
  :spread | :low    => "a tighter scatter"
  :spread | :middle => "the same scatter"
  :spread | :high   => "a wider scatter"
  :square | :low    => "a smaller square"
  :square | :middle => "the same square"
  :square | :high   => "a larger square"
}

pub fn caution(order: Order) -> Text { "Mind, you have {listed(differences(order))}." }

fn listed(items: [Text]) -> Text {
  last = items.last() else return ""
  before = items[..items.size - 1]
  if before.is_empty() { last } else { "{before.join(", ")} and {last}" }
}
