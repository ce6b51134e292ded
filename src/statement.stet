// Adds up what each network claimed, won and is owed, month by month.
import ./charges { Charge, OwedTooLarge }
import ./contest { Ruling }
import ./credit { User }
import ./events { Price }
import ./journey { Journey }
import ./months { Month }
import ./periods { Period }
import ./policy { Policy }
import ./totals { RevenueTooLarge, add_counts }

pub data Figures {
  claimed: Int = 0,  // The first installs and returns at which it had an eligible ad.
  new_users: Int = 0,
  win_backs: Int = 0,
  revenue: Price = 0,
  owed: Price = 0,
}

// Names one of those fields, so that a claim can cover them all, as totals.Figure does for a Total.
pub type Figure = claimed | new_users | win_backs | revenue | owed

internal spec fn Figures.figure(self, figure: Figure) -> Int {
  match figure {
    :claimed => @claimed
    :new_users => @new_users
    :win_backs => @win_backs
    :revenue => @revenue.units
    :owed => @owed.units
  }
}

// A network of none stands for what no campaign was credited with.
pub data Line { month: Month, network: Text?, figures: Figures }

// The lines go by month, and then by network with none last. No line is all zeros.
pub data Statement { lines: List<Line>, overall: Figures }

pub spec fn sum_of(lines: [Line], figure: Figure) -> Int {
  lines.sum(line => line.figures.figure(figure))
}

fn Line.order(self) -> (Month, Bool, Str) {
  if @network is some(name) { (@month, false, name[..]) } else { (@month, true, "") }
}

// The users were replayed under this policy.
pub fn draw_up(policy: Policy, users: [User], period: Period) -> Statement {
  claim if succeeds {
    every figure: Figure {
      result.overall.figure(figure) == sum_of(result.lines, figure)
    }
  }

  claim if succeeds {
    result.overall.new_users == users.sum(user => user.journey.times_in(:new, period))
      and result.overall.win_backs == users.sum(user => user.journey.times_in(:won_back, period))
      and result.overall.revenue.units == users.sum(user => user.journey.cents_in(period))
  }

  claim if succeeds {
    charges.list_for(policy, users, period) returns all
      and result.overall.owed.units == all.sum(charge => charge.owed.units)
  }

  var entries = debt_entries(policy, charges.list_for(policy, users, period))
  spec owed = sum_of(entries, :owed)
  for done, user in users {
    invariant sum_of(entries, :new_users)
      == users[..done].sum(each => each.journey.times_in(:new, period))
    invariant sum_of(entries, :win_backs)
      == users[..done].sum(each => each.journey.times_in(:won_back, period))
    invariant sum_of(entries, :revenue) == users[..done].sum(each => each.journey.cents_in(period))
    invariant sum_of(entries, :owed) == owed

    entries.append(entries_for(policy, user.journey, period))
  }

  add_up(entries)
}

// An entry is a line for a single turn, purchase, claim or charge.
fn entry(policy: Policy, at: Moment, credit: Text?, figures: Figures) -> Line {
  Line {
    month: Month.containing(at),
    network: credit.map(campaign => policy.terms_of(campaign).network),
    figures,
  }
}

fn debt_entries(policy: Policy, all: [Charge]) -> List<Line> {
  claim every figure: Figure {
    sum_of(result, figure) == if figure is :owed { all.sum(charge => charge.owed.units) } else { 0 }
  }

  all.map(charge => entry(policy, charge.at, charge.campaign, Figures { owed: charge.owed }))
}

fn entries_for(policy: Policy, user: Journey, period: Period) -> List<Line> {
  claim sum_of(result, :new_users) == user.times_in(:new, period)
  claim sum_of(result, :win_backs) == user.times_in(:won_back, period)
  claim sum_of(result, :revenue) == user.cents_in(period) and sum_of(result, :owed) == 0

  turns = user.turns_in(period).map(turn => entry(policy, turn.at, turn.credit, Figures {
    new_users: Int(turn.stage is :new),
    win_backs: Int(turn.stage is :won_back),
  }))

  purchases = user.purchases_in(period)
    .map(purchase => entry(policy, purchase.at, purchase.credit, Figures {
      revenue: purchase.amount,
    }))

  turns + purchases + claim_entries(policy, user.rulings(), period)
}

// A network claims a turn once, however many eligible ads it had there. The ads may be from before
// the period.
fn claim_entries(policy: Policy, rulings: [Ruling], period: Period) -> List<Line> {
  claim every figure: Figure { figure is :claimed or sum_of(result, figure) == 0 }

  var claims = Set<(Moment, Text)>()
  for ruling in rulings {
    if ruling.verdict is :won(turn) | :beaten(turn, _, _) and period.has(turn) {
      claims.add((turn, policy.terms_of(ruling.ad.campaign).network))
    }
  }

  claims.keys().map(((turn, network)) => Line {
    month: Month.containing(turn),
    network,
    figures: Figures { claimed: 1 },
  })
}

fn add_up(entries: [Line]) -> Statement {
  claim if succeeds {
    every figure: Figure {
      result.overall.figure(figure) == sum_of(entries, figure)
        and sum_of(result.lines, figure) == sum_of(entries, figure)
    }
  }

  var sums = Map<(Month, Text?), Figures>(), overall = Figures {}
  for done, each in entries {
    invariant every figure: Figure {
      overall.figure(figure) == sum_of(entries[..done], figure)
        and overall.figure(figure) == sums.values().sum(figures => figures.figure(figure))
    }

    key = (each.month, each.network)
    overall = overall.plus(each.figures)
    sums[key] = (sums.get(key) else Figures {}).plus(each.figures)
  }

  lines =
    sums.entry_list().map(sum => Line { month: sum.key.0, network: sum.key.1, figures: sum.value })
  Statement {
    lines: lines.filter(line => line.figures != Figures {}).sorted_by(line => line.order()),
    overall,
  }
}

fn Figures.plus(self, more: Figures) -> Figures {
  Figures {
    claimed: add_counts(@claimed, more.claimed),
    new_users: add_counts(@new_users, more.new_users),
    win_backs: add_counts(@win_backs, more.win_backs),
    revenue: @revenue.checked_add(more.revenue) else fail RevenueTooLarge {},
    owed: @owed.checked_add(more.owed) else fail OwedTooLarge {},
  }
}
