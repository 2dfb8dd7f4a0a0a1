// What she lives on from one morning to the next.
import ./web { Silk, silk_per_meter }

// The slider has the same ends as a morning's supply.
pub const least_meters = 8
pub const most_meters = 30

const least_supply = least_meters * silk_per_meter
const most_supply = most_meters * silk_per_meter
const silk_per_fly = 30 * silk_per_meter / 100

pub fn put_by(flies_caught: Size) -> Silk { flies_caught * silk_per_fly }

// What became of the morning before.
pub data Yesterday { supply: Silk, torn: Silk, put_by: Silk } where torn <= supply

// `first_supply` is the one that the naturalist chose, for morning 1.
pub type Morning {
  pub readonly number: Int = 1,
  pub readonly supply: Silk,
  pub readonly first_supply: Silk,
  pub readonly yesterday: Yesterday? = none,
}
  claim (@yesterday is none) == (@number == 1) and @number >= 1
  claim if @number == 1 { @supply == @first_supply }
  claim if @yesterday is some(last) {
    is_carried_over(@supply, last.supply - last.torn + last.put_by)
  }

// A supply is all the silk that she has, but it's made up to 8 m, and any over 30 m is let go.
pub spec fn is_carried_over(supply: Int, silk: Int) -> Bool {
  supply == if silk < 80_000 { 80_000 } else if silk > 300_000 { 300_000 } else { silk }
}

pub fn Morning.first(supply: Silk) -> Morning { Morning { supply, first_supply: supply } }

pub fn Morning.next(self, torn: Silk, flies_caught: Size) -> Morning {
  require torn <= @supply
  claim result.number == @number + 1 and result.first_supply == @first_supply
  claim is_carried_over(result.supply, @supply - torn + 3000 * flies_caught)
  claim result.yesterday == Yesterday { supply: @supply, torn, put_by: put_by(flies_caught) }

  last = Yesterday { supply: @supply, torn, put_by: put_by(flies_caught) }
  supply = (last.supply - last.torn + last.put_by).clamp(least_supply, most_supply)
  Morning { ..self, number: @number + 1, supply, yesterday: last }
}

// She's never the worse for a fly or the better for a tear, and a quiet day costs her nothing.
pub proof fn a_better_day_never_leaves_less(
  supply: Silk,
  torn: Silk,
  less_torn: Silk,
  flies: u32,
  more_flies: u32,
) {
  require less_torn <= torn <= supply and 80_000 <= supply <= 300_000
  require flies <= more_flies
  claim Morning.first(supply).next(torn, flies).supply
    <= Morning.first(supply).next(less_torn, more_flies).supply
  claim Morning.first(supply).next(0, 0).supply == supply
}

expect Morning.first(200_000).next(46_400, 17).supply == 204_600
expect Morning.first(80_000).next(3001, 1).supply == 80_000
expect Morning.first(80_000).next(2999, 1).supply == 80_001
expect Morning.first(300_000).next(2999, 1).supply == 300_000
