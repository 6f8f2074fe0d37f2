// Puts money and weight on one scale, so that a search can say what a pack costs.
import ./order { Load }

pub data Tariff { per_price: F64, per_kilogram: F64 }

// `money_share` is from 0, where only weight counts, to 1, where only money does.
pub fn Tariff.new(room: Load, money_share: F64) -> Tariff {
  Tariff {
    per_price: money_share / F64(max(room.price, 0.01)),
    per_kilogram: (1 - money_share) / F64(max(room.weight, 0.001)),
  }
}

pub fn Tariff.cost(self, load: Load) -> F64 {
  @per_price * F64(load.price) + @per_kilogram * F64(load.weight)
}
