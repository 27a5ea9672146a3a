// How amounts and percentages are rounded and written.
import ../rules/flows { Parts, parts_per_mbps }
import ../rules/plan { Limit }
import ../rules/study { Fullness, full }

// To the nearest tenth, with no unit. Some traffic is never written as none.
pub fn mbps(amount: Parts) -> Text {
  claim (result == "0") == (amount == 0)
  claim if 0 < amount * 20 < parts_per_mbps {
    result == "<0.1"
  } else {
    any tenths: Int {
      is_nearest(tenths, amount * 10, parts_per_mbps) and result.bytes == in_tenths(tenths)
    }
  }

  tenths = nearest(amount * 10, parts_per_mbps)
  if tenths == 0 and amount > 0 { return "<0.1" }
  whole = (tenths / 10).with_commas()
  if tenths % 10 == 0 { whole } else { "{whole}.{tenths % 10}" }
}

// To the nearest whole number, except that an overload is never written as 100%.
pub fn percent(fullness: Fullness) -> Text {
  claim if fullness > full { result != "100%" } else { result != ">100%" }
  claim (result == "0%") == (fullness == 0)
  claim if 0 < fullness * 200 < full {
    result == "<1%"
  } else if full * 200 < fullness * 200 < full * 201 {
    result == ">100%"
  } else {
    any whole: Int {
      is_nearest(whole, fullness * 100, full)
        and result.bytes == decimal_with_commas(whole) + "%".bytes
    }
  }

  rounded = nearest(fullness * 100, full)
  if rounded == 100 and fullness > full { return ">100%" }
  if rounded == 0 and fullness > 0 { return "<1%" }
  "{rounded.with_commas()}%"
}

// The same, for a load that's over a limit. It's never written as that limit.
pub fn percent_over(fullness: Fullness, limit: Limit) -> Text {
  claim result != "{limit}%"
  claim if percent(fullness) == "{limit}%" {
    result == ">{limit}%"
  } else {
    result == percent(fullness)
  }

  written = percent(fullness)
  if written == "{limit}%" { ">{written}" } else { written }
}

// How many units an amount is, to the nearest hundredth, for an amount that's over a whole limit.
// It's never rounded down to that limit.
pub fn hundredths_over(amount: Int, unit: Int, limit: Int) -> Int {
  require unit > 0 and limit >= 0 and amount > limit * unit
  claim result > limit * 100
  claim is_nearest(result, amount * 100, unit)
    or is_nearest(result - 1, amount * 100, unit) and result - 1 == limit * 100

  max(nearest(amount * 100, unit), limit * 100 + 1)
}

fn nearest(amount: Int, unit: Int) -> Int {
  require amount >= 0 and unit > 0
  claim is_nearest(result, amount, unit)

  (amount + unit / 2) / unit
}

pub spec fn is_nearest(count: Int, amount: Int, unit: Int) -> Bool {
  -unit <= 2 * (amount - count * unit) < unit
}

// A smaller amount is never written as more tenths than a larger one.
pub proof fn tenths_keep_order(less: Parts, more: Parts, less_tenths: Int, more_tenths: Int) {
  require less <= more
  require is_nearest(less_tenths, less * 10, parts_per_mbps)
  require is_nearest(more_tenths, more * 10, parts_per_mbps)
  claim less_tenths <= more_tenths
}

pub spec fn in_tenths(tenths: Int) -> [u8] {
  whole = decimal_with_commas(tenths / 10)
  if tenths % 10 == 0 { whole } else { whole + ".".bytes + signed_decimal(tenths % 10) }
}
