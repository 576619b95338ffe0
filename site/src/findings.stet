// What the clerk says about a reading.
import ./rules/change { change_in }
import ./rules/history { Record }
import ./rules/look { Feature }
import ./rules/reading { Effect, Reading, as_percent }
import ./rules/tally { Tally }
import ./rules/verdict { Judge, Verdict, leanings, verdict_on }
import ./words { listed, signed, signed_percent }

pub fn headline(verdict: Verdict) -> Text {
  match verdict {
    :clear(judge) => "You judge by {judge.title}."
    :likely(judge) => "You seem to judge by {judge.title}."
    :guessing | :timing | :off_the_scale => "I can’t tell what you judge by."
  }
}

pub fn explanation(reading: Reading) -> Text {
  match verdict_on(reading) {
    :clear(judge) => "{portrait(judge)}{aside(reading, judge)}"
    :likely(judge) =>
      "{portrait(judge)}{aside(reading, judge)} It’s a close call, and I could be wrong."
    :guessing =>
      "Your pours stray too far from my orders to show a pattern. Take your time, and keep your "
        + "eyes on the rice."
    :timing => "You poured more when the jar ran fast, and less when it ran slow. Were you counting seconds? "
      + "The jar runs differently every time, so keep your eyes on the rice."
    :off_the_scale => "{reading.off_the_scale} of the {reading.order_count} pours emptied the jar or missed fourfold. "
      + "That’s over a quarter, and my scale stops there, so I can’t name a judge."
  }
}

fn aside(reading: Reading, main_judge: Judge) -> Text {
  others = leanings(reading).filter(judge => judge != main_judge)
  if others.is_empty() { return "" }
  " You also lean toward {listed(others.map(judge => "{judge.title} ({motto(judge)})"))}."
}

table portrait(judge: Judge) -> Text {
  :number         => "Change the grains or the scatter, and you still go mostly by how many there are."
  :coverage       => "You go mostly by how much of the wood is hidden, so a few long grains pass for many short ones."
  :crowding       => "You go mostly by how closely the rice is packed, so a tight scatter passes for a great many."
  :fineness       => "Small grains look like a multitude to you, so you stop early when they’re short."
  :breadth        => "You go mostly by how far the rice spreads, so a wide scatter passes for a great many."
  :more_on_larger => "You go mostly by how full the square looks, so you pour more on a larger square."
  :less_on_larger => "A grand setting makes any heap look grand to you, so you pour less on a larger square."
}

pub table motto(judge: Judge) -> Str {
  :number         => "only how many"
  :coverage       => "long looks like more"
  :crowding       => "tight looks like more"
  :fineness       => "short looks like more"
  :breadth        => "wide looks like more"
  :more_on_larger => "you pour more on a larger one"
  :less_on_larger => "you pour less on a larger one"
}

pub table title(feature: Feature) -> Str {
  :grain  => "Grain size"
  :spread => "Spacing"
  :square => "The square"
}

table contrast(feature: Feature) -> Str {
  :grain  => "your grains are twice the size of mine"
  :spread => "your scatter has twice the room of mine"
  :square => "your square is a quarter wider than mine"
}

pub fn percent_of(doublings: F64) -> Text { signed_percent(as_percent(doublings)) }

pub fn finding(feature: Feature, effect: Effect) -> Text {
  if not effect.is_clear() { return "I find no clear change when {contrast(feature)}." }
  instead = (200.0 * effect.size.exp2()).to_fixed(0)
  "When {contrast(feature)}, what would have been 200 becomes {instead}."
}

pub fn margin(reading: Reading, feature: Feature) -> Text {
  ends = reading.effect(feature).range()
  range = "{signed(ends.low)} to {signed(ends.high)}"
  if not reading.is_rough() { return "95% range: {range}" }
  pours = reading.off_the_scale.with_noun("pour", "pours")
  "Rough range: {range}. It can’t allow for {pours} that emptied the jar or missed fourfold."
}

// How a figure compares with that of an earlier board.
pub fn comparison(feature: Feature, earlier: Record, reading: Reading) -> Text {
  (was, now) = (earlier.reading.effect(feature), reading.effect(feature))
  is_rough = earlier.reading.is_rough() or reading.is_rough()
  fools = "{title(feature)} {if is_rough { "seems to fool" } else { "fools" }} you"
  figures = "from {percent_of(was.size)} to {percent_of(now.size)}"
  match change_in(was, now) {
    :chance => "{title(feature)} {if is_rough { "seems to show" } else { "shows" }} no clear change. Any difference could be chance."
    :less => "{fools} less than on board {earlier.entry.number}, {figures}."
    :more => "{fools} more than on board {earlier.entry.number}, {figures}."
    :other_way => "{fools} the other way now, {figures}."
  }
}

// Names some boards, which are oldest first, as in "boards 2 and 4" or "boards 4 to 8".
pub fn boards_named(records: [Record]) -> Text {
  numbers = records.map(record => record.entry.number)
  if numbers is [first, _, _, ..] and numbers.last() == first + numbers.size - 1 {
    return "boards {first} to {first + numbers.size - 1}"
  }

  "boards {listed(numbers.map(number => "{number}"))}"
}

pub fn just_changed(was: Record, now: Record) -> Text {
  has = if was.reading.is_rough() or now.reading.is_rough() { "seems to have" } else { "has" }
  "Your eye {has} just changed, between {boards_named([was, now])}. I need another board like the last."
}

// The result as text to send to someone, with the board drawn in colored squares.
pub fn postcard(reading: Reading, tallies: [Tally]) -> Text {
  ranks = tallies.chunks(8).map(rank => rank.map(emoji).join("")).reversed()
  effects =
    Feature.all.map(feature => "{title(feature)} {percent_of(reading.effect(feature).size)}")
  """
    Pour Me Two Hundred: “{headline(verdict_on(reading))}”
    {ranks.join("\n")}
    {effects.join(" · ")}
    """
}

fn emoji(tally: Tally) -> Text {
  if tally.grade() == :exact { return "🟨" }
  if tally.is_within_a_tenth() { "⬜" } else if tally.surplus() > 0 { "🟧" } else { "🟦" }
}
