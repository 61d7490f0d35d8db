// Shares a whole number of points among several parts, in proportion to their weights.

type Whole = Decimal(0)

pub data Part { weight: Size, minimum: Size }

pub spec fn whole_weight(parts: [Part]) -> Int { parts.sum(part => part.weight) }

// Every part's exact proportion is at least its minimum.
pub spec fn meets_minimums(total: Int, parts: [Part]) -> Bool {
  parts.all(part => part.minimum * whole_weight(parts) <= total * part.weight)
}

// `share` is less than 1 away from `total * weight / whole`.
pub spec fn is_near(share: Int, total: Int, weight: Int, whole: Int) -> Bool {
  (share - 1) * whole < total * weight < (share + 1) * whole
}

// How near the shares have to be to the weights, with or without a minimum in the way.
pub spec fn follows_weights(found: [Int], total: Int, parts: [Part]) -> Bool {
  found.size == parts.size and every i, part in parts {
    // If no minimum gets in the way, each share is within a point of its exact proportion.
    (if meets_minimums(total, parts) { is_near(found[i], total, part.weight, whole_weight(parts)) })
      and if found[i] > part.minimum {
        // Only a minimum puts a share a whole point above its proportion.
        (found[i] - 1) * whole_weight(parts) < total * part.weight
          // The rest pay for that evenly: if one gave a point to any other part, it would have
          // fewer points for its weight than that part.
          and every j, other in parts {
            (found[i] - 1) * other.weight < (found[j] + 1) * part.weight
          }
      }
  }
}

// Splits `total` by the largest remainder method. A tie goes to the earlier part.
fn split(total: Size, weights: [Int]) -> List<Int> {
  require weights.all(weight => weight >= 0) and weights.sum() > 0
  claim result.size == weights.size and result.sum() == total
  claim every i in 0..weights.size { is_near(result[i], total, weights[i], weights.sum()) }

  shares = Whole.units(total).split_by_weights(weights) else panic("some weight is positive")
  shares.map(share => share.units)
}

// Returns each part's share. A part whose proportion is less than its minimum gets that minimum,
// and the other parts share what's left.
pub fn shares(total: Size, parts: [Part]) -> List<Int> {
  require parts.sum(part => part.minimum) <= total
  require parts.sum(part => part.weight) > 0
  claim result.size == parts.size and result.sum() == total
  claim every i in 0..parts.size { result[i] >= parts[i].minimum }
  claim follows_weights(result, total, parts)

  // A part that's held at its minimum has its points in `held`, and no weight.
  var weights: List<Int> = parts.map(part => part.weight)
  var held = List.filled(parts.size, 0)
  loop {
    invariant if meets_minimums(total, parts) {
      weights == parts.map(part => Int(part.weight)) and held == List.filled(parts.size, 0)
    }

    invariant weights.size == parts.size and held.size == parts.size

    // Each hold leaves fewer points for each unit of weight, so a held part stays short.
    invariant (total - held.sum()) * whole_weight(parts) <= total * weights.sum()
    invariant every i, part in parts {
      (weights[i] == part.weight and held[i] == 0)
        or (weights[i] == 0
          and held[i] == part.minimum
          and (total - held.sum()) * part.weight <= part.minimum * weights.sum())
    }

    spec left = total - held.sum()
    spec whole = weights.sum()
    rest = split(total - held.sum(), weights)
    found = List.filled_by(parts.size, i => held[i] + rest[i])
    prove whole > 0
    prove every i in 0..parts.size {
      if weights[i] == 0 { rest[i] == 0 }
    }

    prove every i, part in parts { left * part.weight < (found[i] + 1) * whole }
    prove every i, part in parts {
      if found[i] > part.minimum { (found[i] - 1) * whole < left * part.weight }
    }

    short = first_short(found, parts) else {
      proof one_rate_is_even(found, total, parts, left, whole)
      return found
    }

    prove weights[short] == parts[short].weight and held[short] == 0
    prove left * parts[short].weight <= parts[short].minimum * whole
    proof holding_lowers_the_rate(parts[short], left, whole, total, whole_weight(parts))
    prove every part in parts {
      if left * part.weight <= part.minimum * whole {
        (left - parts[short].minimum) * part.weight <= part.minimum * (whole - parts[short].weight)
      }
    } by {
      holding_lowers_the_rate(parts[short], left, whole, part.minimum, part.weight)
    }

    prove if meets_minimums(total, parts) {
      held.sum() == 0 and weights.sum() == whole_weight(parts)
    }

    held[short] = parts[short].minimum
    weights[short] = 0
    prove total - held.sum() == left - parts[short].minimum
      and weights.sum() == whole - parts[short].weight
  }
}

fn first_short(found: [Int], parts: [Part]) -> Size? {
  for i, part in parts {
    if found[i] < part.minimum { return i }
  }

  none
}

// `left` points are shared over a weight of `whole`. If that rate is at most `points / weight`, it
// still is once a part that it leaves short is given its minimum.
proof fn holding_lowers_the_rate(short: Part, left: Int, whole: Int, points: Int, weight: Int) {
  require whole > 0, short.weight <= whole, weight >= 0
  require left * short.weight <= short.minimum * whole, left * weight <= points * whole
  claim (left - short.minimum) * weight <= points * (whole - short.weight)

  prove (left - short.minimum) * whole * weight <= left * (whole - short.weight) * weight
}

// Shares that all follow the one rate of `left / whole` are in proportion to each other.
proof fn one_rate_is_even(found: [Int], total: Int, parts: [Part], left: Int, whole: Int) {
  require found.size == parts.size, whole > 0, whole_weight(parts) > 0
  require left * whole_weight(parts) <= total * whole
  require every i, part in parts { left * part.weight < (found[i] + 1) * whole }
  require every i, part in parts {
    if found[i] > part.minimum { (found[i] - 1) * whole < left * part.weight }
  }

  claim every i, part in parts {
    if found[i] > part.minimum { (found[i] - 1) * whole_weight(parts) < total * part.weight }
  }

  claim every i, part in parts {
    if found[i] > part.minimum {
      every j, other in parts { (found[i] - 1) * other.weight < (found[j] + 1) * part.weight }
    }
  }
}
