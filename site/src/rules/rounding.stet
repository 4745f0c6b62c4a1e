// Splits a grant into whole shares, since an installment can't hold a fraction of one.

// The first three round the running total. The last two round each part down, and put the shares
// that this leaves over into one part.
pub type Rounding = down | nearest | up | spare_first | spare_last

// A split multiplies the shares by the weights, and this keeps that product inside an Int.
const max_factor = 1_000_000_000

// Whether the parts are what this way of rounding promises.
pub spec fn is_split(parts: [Int], shares: Int, weights: [Int], rounding: Rounding) -> Bool {
  opaque

  whole = weights.sum()
  whole > 0 and parts.size == weights.size and parts.sum() == shares and match rounding {
    :down => every count in 0..=parts.size { -whole < lead(parts, shares, weights, count) <= 0 }
    :nearest => every count in 0..=parts.size {
      -whole < 2 * lead(parts, shares, weights, count) <= whole
    }
    :up => every count in 0..=parts.size { 0 <= lead(parts, shares, weights, count) < whole }
    :spare_first => every i, weight in weights {
      is_first = weight > 0 and every earlier in 0..i { weights[earlier] == 0 }
      is_first or parts[i] == shares * weight / whole
    }
    :spare_last => every i, weight in weights {
      is_last = weight > 0 and every later in i + 1..weights.size { weights[later] == 0 }
      is_last or parts[i] == shares * weight / whole
    }
  }
}

// How far the total of the first `count` parts is ahead of the exact one. One share counts as
// `weights.sum()` here, so that there are no fractions.
pub spec fn lead(parts: [Int], shares: Int, weights: [Int], count: Int) -> Int {
  require 0 <= count <= parts.size, count <= weights.size

  parts[..count].sum() * weights.sum() - shares * weights[..count].sum()
}

// Returns one part for each weight, in proportion to it.
pub fn split(shares: Int, weights: [Int], rounding: Rounding) -> List<Int> {
  require 0 <= shares <= max_factor
  proved require weights.all(weight => weight >= 0), 0 < weights.sum() <= max_factor
  claim is_split(result, shares, weights, rounding)
  claim result.size == weights.size and result.sum() == shares
  claim every part in result { 0 <= part <= shares }
  claim every i, weight in weights {
    if weight == 0 { result[i] == 0 }
  }

  // Rounding the running total never leaves it a whole share away from the exact one.
  claim if rounding is :down | :nearest | :up {
    every count in 0..=weights.size {
      (result[..count].sum() * weights.sum() - shares * weights[..count].sum()).abs()
        < weights.sum()
    }
  }

  whole = weights.sum()
  match rounding {
    :down => by_running_total(shares, weights, 0)
    :nearest => by_running_total(shares, weights, whole / 2)
    :up => by_running_total(shares, weights, whole - 1)
    :spare_first => with_spare(shares, weights, weights.find_where(weight => weight > 0) else never)
    :spare_last =>
      with_spare(shares, weights, weights.find_last_where(weight => weight > 0) else never)
  }
}

// Each part's fraction is carried into the next. Starting with some already carried is what turns
// rounding down into rounding to the nearest share, or up.
fn by_running_total(shares: Int, weights: [Int], head_start: Int) -> List<Int> {
  proved require shares >= 0, weights.all(weight => weight >= 0), 0 <= head_start < weights.sum()
  proved require shares <= max_factor, weights.sum() <= max_factor
  claim result.size == weights.size and result.sum() == shares
  claim every part in result { part >= 0 }
  claim every i, weight in weights {
    if weight == 0 { result[i] == 0 }
  }

  claim every count in 0..=weights.size {
    0
      <= shares * weights[..count].sum() + head_start - result[..count].sum() * weights.sum()
      < weights.sum()
  }

  whole = weights.sum()
  var parts = List<Int>(), carried = head_start
  for at, weight in weights {
    invariant 0 <= carried < whole
    invariant parts.sum() * whole + carried == shares * weights[..at].sum() + head_start

    owed = shares * weight + carried
    parts.push(owed / whole)
    carried = owed % whole
  }

  parts
}

fn with_spare(shares: Int, weights: [Int], receiver: Size) -> List<Int> {
  proved require shares >= 0, weights.all(weight => weight >= 0)
  proved require receiver < weights.size, weights[receiver] > 0
  proved require shares <= max_factor, weights.sum() <= max_factor
  claim result.size == weights.size and result.sum() == shares
  claim every part in result { part >= 0 }
  claim every i, weight in weights {
    if i != receiver { result[i] == shares * weight / weights.sum() }
  }

  var parts = rounded_down(shares, weights)
  parts[receiver] += shares - parts.sum()
  parts
}

// Each weight's part, without its fraction of a share.
pub fn rounded_down(shares: Int, weights: [Int]) -> List<Int> {
  proved require 0 <= shares <= max_factor
  proved require weights.all(weight => weight >= 0), 0 < weights.sum() <= max_factor
  claim result.size == weights.size and 0 <= result.sum() <= shares
  claim every part in result { part >= 0 }
  claim every i, weight in weights { result[i] == shares * weight / weights.sum() }

  whole = weights.sum()
  var parts = List<Int>()
  for at, weight in weights {
    invariant parts.sum() * whole <= shares * weights[..at].sum()
    invariant every part in parts { part >= 0 }

    parts.push(shares * weight / whole)
  }

  parts
}
