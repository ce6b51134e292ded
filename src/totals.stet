// Adds up what each campaign was credited with.
import ./events { Money }
import ./journey { Journey, Purchase }

pub data Total {
  new_users: Int = 0,
  win_backs: Int = 0,
  users_held: Int = 0,  // The users whose credit it has at the end, including dormant ones.
  rejected_ads: Int = 0,
  purchases: Int = 0,
  revenue: Money = 0,
}

pub data RevenueTooLarge {}

// What no campaign was credited with is under the key none.
pub type Totals { by_credit: Map<Text?, Total> = Map(), pub readonly overall: Total = Total {} }
  // The campaigns' revenue and the uncredited revenue add up to the whole.
  claim @by_credit.values().sum(total => total.revenue.units) == @overall.revenue.units

pub fn Totals.new() -> Totals { Totals {} }

// Returns a campaign's total, or for none, what no campaign was credited with.
pub fn Totals.of(self, credit: Text?) -> Total { @by_credit.get(credit) else Total {} }

pub spec fn Totals.cents(self, credit: Text?) -> Int { @of(credit).revenue.units }

pub spec fn cents_for(purchases: [Purchase], credit: Text?) -> Int {
  purchases.sum(purchase => if purchase.credit == credit { purchase.amount.units } else { 0 })
}

pub fn Totals.add_user(edit self, user: Journey) {
  claim if succeeds {
    @overall.revenue.units == old @overall.revenue.units + user.cents()
  }

  // Each purchase goes to the campaign that it's credited to, and to no other.
  claim if succeeds {
    every credit: Text? {
      @cents(credit) == (old self).cents(credit) + cents_for(user.purchases, credit)
    }
  }

  for purchase in user.purchases {
    @add(purchase.credit, Total { purchases: 1, revenue: purchase.amount })
  }

  for turn in user.turns {
    match turn.stage {
      :new => @add(turn.credit, Total { new_users: 1 })
      :won_back => @add(turn.credit, Total { win_backs: 1 })
      :active | :dormant => {}
    }
  }

  for ruling in user.rulings() {
    if ruling.verdict.is_rejection() { @add(ruling.ad.campaign, Total { rejected_ads: 1 }) }
  }

  if user.stage() is not none { @add(user.credit(), Total { users_held: 1 }) }
}

fn Totals.add(edit self, credit: Text?, more: Total) {
  claim if succeeds {
    @overall.revenue.units == old @overall.revenue.units + more.revenue.units
  }

  claim if succeeds {
    every other: Text? {
      @cents(other)
        == (old self).cents(other) + if other == credit { more.revenue.units } else { 0 }
    }
  }

  overall = @overall.plus(more)
  @by_credit[credit] = @of(credit).plus(more)
  @overall = overall
}

fn Total.plus(self, more: Total) -> Total {
  Total {
    new_users: @new_users + more.new_users,
    win_backs: @win_backs + more.win_backs,
    users_held: @users_held + more.users_held,
    rejected_ads: @rejected_ads + more.rejected_ads,
    purchases: @purchases + more.purchases,
    revenue: @revenue.checked_add(more.revenue) else fail RevenueTooLarge {},
  }
}
