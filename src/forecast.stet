// Predicts on which of its next steps a number will gain a digit.
//
// That depends on the number's two ends. What lies further in reaches them only through carries,
// which on average spread its influence by less than a fifth of a column in a step. A forecast can
// still be wrong, so whoever uses one has to check it.
import ./row { lanes, zeros }
import ./strip { Pair }
import ./word { sixes }

pub const forecast_steps = 256

// Says for each step whether the number grows.
pub type Forecast = [Bool; forecast_steps]

// Steps the outermost pairs by themselves. They fit in one row, which stays in registers.
pub simd fn forecast_growth(edge: [Pair; lanes]) -> Forecast {
  var low = zeros, high = zeros, forecast = [false; forecast_steps]
  for k in 0..lanes { (low[k], high[k]) = (edge[k].low +% sixes, edge[k].high) }

  for edit grows in forecast {
    (mirrored_low, mirrored_high) = (row.mirror(low), row.mirror(high))
    var inward = row.from_previous_lane(row.carries_alone(low, mirrored_high), 0)
    low = row.add(low, mirrored_high, edit inward, :biased)

    carries = row.carries_alone(high, mirrored_low)
    var outward = row.from_next_lane(carries)
    high = row.add(high, mirrored_low, edit outward, :plain)

    // Growth is too irregular for a branch to predict, so both outcomes are computed.
    grows = carries[0] == 1
    moved = row.shift_down(high, row.from_previous_lane(high, 1))
    choice = 0 -% carries[0]
    for k in 0..lanes { high[k] = (moved[k] & choice) | (high[k] & ~choice) }
  }

  forecast
}
