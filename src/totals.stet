// Adds up what each campaign was credited with.
import ./contest { Ruling }
import ./events { Money }
import ./journey { Journey, Purchase, Stage, Turn }
import ./periods { Period }

pub data Total {
  new_users: Int = 0,
  win_backs: Int = 0,
  users_held: Int = 0,  // The period's users whose credit it has at the end, even dormant ones.
  rejected_ads: Int = 0,
  purchases: Int = 0,
  revenue: Money = 0,
}

// Names one of a Total's fields, so that a claim can cover them all.
pub type Figure = new_users | win_backs | users_held | rejected_ads | purchases | revenue

internal spec fn Total.figure(self, figure: Figure) -> Int {
  match figure {
    :new_users => @new_users
    :win_backs => @win_backs
    :users_held => @users_held
    :rejected_ads => @rejected_ads
    :purchases => @purchases
    :revenue => @revenue.units
  }
}

pub data RevenueTooLarge {}

// What no campaign was credited with is under the key none.
pub type Totals { by_credit: Map<Text?, Total> = Map(), pub readonly overall: Total = Total {} }
  // In each figure, the campaigns' totals and the uncredited one add up to the whole.
  claim every figure: Figure {
    @by_credit.values().sum(total => total.figure(figure)) == @overall.figure(figure)
  }
  claim every _, total in @by_credit { total.revenue >= 0 }

internal fn Totals.new() -> Totals { Totals {} }

// Returns a campaign's total, or for none, what no campaign was credited with.
pub fn Totals.of(self, credit: Text?) -> Total { @by_credit.get(credit) else Total {} }

// What one user adds to a figure of a campaign's total.
pub spec fn contribution(user: Journey, period: Period, credit: Text?, figure: Figure) -> Int {
  opaque
  from_purchases(user.purchases, period, credit, figure)
    + from_turns(user.turns, period, credit, figure)
    + from_rulings(user.all_rulings(), period, credit, figure)
    + Int(
      figure is :users_held
        and user.has_event_in(period)
        and user.turns.last() is some(turn)
        and turn.credit == credit
    )
}

spec fn from_purchases(
  purchases: [Purchase],
  period: Period,
  credit: Text?,
  figure: Figure,
) -> Int {
  match figure {
    :purchases => purchases.count(each => period.has(each.at) and each.credit == credit)
    :revenue => purchases.sum(each => if each.credit == credit { each.cents_in(period) } else { 0 })
    else => 0
  }
}

spec fn from_turns(turns: [Turn], period: Period, credit: Text?, figure: Figure) -> Int {
  match figure {
    :new_users =>
      turns.count(turn => period.has(turn.at) and turn.stage is :new and turn.credit == credit)
    :win_backs =>
      turns.count(turn => period.has(turn.at) and turn.stage is :won_back and turn.credit == credit)
    else => 0
  }
}

spec fn from_rulings(rulings: [Ruling], period: Period, credit: Text?, figure: Figure) -> Int {
  if figure is not :rejected_ads { return 0 }
  rulings.count(
    ruling => period.has(ruling.ad.at)
      and credit == ruling.ad.campaign
      and ruling.verdict is not :won(_) | :pending
  )
}

internal spec fn Totals.gain(self, before: Totals, credit: Text?, figure: Figure) -> Int {
  @of(credit).figure(figure) - before.of(credit).figure(figure)
}

internal fn Totals.add_user(edit self, user: Journey, period: Period) {
  claim fails == (old @overall.revenue.units + user.cents_in(period) > Int.max_value())
  claim if succeeds {
    @overall.revenue.units == old @overall.revenue.units + user.cents_in(period)
      and @overall.new_users == old @overall.new_users + user.times_in(:new, period)
      and @overall.win_backs == old @overall.win_backs + user.times_in(:won_back, period)
  }

  // Each purchase, user and rejection goes to its own campaign, and to no other.
  claim if succeeds {
    every credit: Text? {
      every figure: Figure {
        @gain(old self, credit, figure) == contribution(user, period, credit, figure)
      }
    }
  }

  for done, purchase in user.purchases {
    invariant @overall.revenue.units
      == old @overall.revenue.units + user.purchases[..done].sum(each => each.cents_in(period))
    invariant every credit: Text? {
      every figure: Figure {
        @gain(old self, credit, figure)
          == from_purchases(user.purchases[..done], period, credit, figure)
      }
    }

    if not period.has(purchase.at) { continue }
    @add(purchase.credit, Total { purchases: 1, revenue: purchase.amount })
  }

  spec before_turns = self
  for done, turn in user.turns {
    invariant every credit: Text? {
      every figure: Figure {
        @gain(before_turns, credit, figure)
          == from_turns(user.turns[..done], period, credit, figure)
      }
    }

    if not period.has(turn.at) { continue }
    match turn.stage {
      :new => @add(turn.credit, Total { new_users: 1 })
      :won_back => @add(turn.credit, Total { win_backs: 1 })
      :active | :dormant => {}
    }
  }

  spec before_rulings = self
  rulings = user.rulings()
  for done, ruling in rulings {
    invariant every credit: Text? {
      every figure: Figure {
        @gain(before_rulings, credit, figure)
          == from_rulings(rulings[..done], period, credit, figure)
      }
    }

    if not period.has(ruling.ad.at) { continue }
    if ruling.verdict.is_rejection() { @add(ruling.ad.campaign, Total { rejected_ads: 1 }) }
  }

  if user.has_event_in(period) and user.stage() is not none {
    @add(user.credit(), Total { users_held: 1 })
  }
}

fn Totals.add(edit self, credit: Text?, more: Total) {
  proved require more.revenue >= 0

  claim fails == (old @overall.revenue.units + more.revenue.units > Int.max_value())
  claim if succeeds {
    @overall.revenue.units == old @overall.revenue.units + more.revenue.units
      and @overall.new_users == old @overall.new_users + more.new_users
      and @overall.win_backs == old @overall.win_backs + more.win_backs
  }

  claim if succeeds {
    every other: Text? {
      every figure: Figure {
        @gain(old self, other, figure) == if other == credit { more.figure(figure) } else { 0 }
      }
    }
  }

  overall = @overall.plus(more)
  @by_credit[credit] = @of(credit).plus(more)
  @overall = overall
}

fn Total.plus(self, more: Total) -> Total {
  Total {
    new_users: add_counts(@new_users, more.new_users),
    win_backs: add_counts(@win_backs, more.win_backs),
    users_held: add_counts(@users_held, more.users_held),
    rejected_ads: add_counts(@rejected_ads, more.rejected_ads),
    purchases: add_counts(@purchases, more.purchases),
    revenue: @revenue.checked_add(more.revenue) else fail RevenueTooLarge {},
  }
}

internal fn add_counts(a: Int, b: Int) -> Int {
  a.checked_add(b) else panic("no count is more than the number of events")
}
