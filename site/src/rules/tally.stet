// What was poured for an order, and how close it came.
import ./orders { Order }
import ./scatter { most_grains }

// An empty square can't be handed in.
pub type Count = Int where 1 <= it <= most_grains

pub data Tally { order: Order, poured: Count }

pub type Grade = exact | close | fair | wide

// This is negative if the pour was short.
pub fn Tally.surplus(self) -> Int { @poured - @order.asked() }

pub fn Tally.percent_off(self) -> F64 { 100.0 * F64(@surplus()) / F64(@order.asked()) }

pub fn Tally.grade(self) -> Grade {
  claim (result == :exact) == (@poured == @order.request.shown * @order.request.times)

  miss = @surplus().abs()
  if miss == 0 { return :exact }
  if miss * 10 <= @order.asked() { return :close }
  if miss * 4 <= @order.asked() { :fair } else { :wide }
}

pub fn Tally.is_within_a_tenth(self) -> Bool { @grade() is :exact | :close }

pub fn count_within_a_tenth(tallies: [Tally]) -> Int {
  tallies.count(tally => tally.is_within_a_tenth())
}
