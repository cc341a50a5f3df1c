// What one parade costs over the whole evening, whatever the clock says.
import ./census { losses_by_home }
import ./day { Day }
import ./parade { Parade }
import ./units { minute }

// `losses` is by home. `delayed` counts the people who lose over five minutes.
pub type Evening {
  pub readonly march: Parade,
  pub readonly losses: List<Int>,
  pub readonly lost: Int,
  pub readonly delayed: Int,
}
  claim @lost == @losses.sum()

pub fn Evening.new(today: Day, march: Parade, home_count: Size) -> Evening {
  claim result.march == march and result.losses.size == home_count
  claim result.lost == today.outings.sum(it => it.there.lost + it.back.lost)
  claim result.delayed == today.outings.count(it => it.there.lost + it.back.lost > 300_000)
  claim every home in 0..home_count {
    result.losses[home] == today.outings.sum(it => if it.errand.home == home {
      it.there.lost + it.back.lost
    } else {
      0
    })
  }

  Evening {
    march,
    losses: losses_by_home(today, today.ends, home_count),
    lost: today.lost(),
    delayed: today.outings.count(outing => outing.lost() > 5 * minute),
  }
}

pub fn Evening.worst_home(self) -> Size {
  claim is_first_greatest(result, @losses)

  first_greatest(@losses) else panic("there are no homes")
}

// This is the one rule for ties between homes.
pub spec fn is_first_greatest(home: Int, amounts: [Int]) -> Bool {
  0 <= home < amounts.size
    and (every amount in amounts { amount <= amounts[home] })
    and every earlier in 0..home { amounts[earlier] < amounts[home] }
}

pub fn first_greatest(amounts: [Int]) -> Size? {
  claim (result is none) == amounts.is_empty()
  claim if result is some(home) { is_first_greatest(home, amounts) }

  amounts.find(try amounts.max())
}
