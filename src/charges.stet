// Works out what each campaign charges for the credit that it took.
import ./charge_rules { Occasion, cents_owed, is_owed_as_its_status_says, keep_to_caps }
import ./credit { User }
import ./events { Price }
import ./journey { Purchase, Turn }
import ./months { Month }
import ./periods { Period }
import ./policy { Policy }

// What a charge is for.
pub type Item = new_user | win_back | purchase

pub type Status = pending | due | waived | capped

pub data Charge {
  at: Moment,
  user: Text,
  campaign: Text,
  item: Item,
  earned_at: Moment,  // The time of the install, return or purchase that it's for.
  price: Price,
  owed: Price,
  status: Status,
}

pub data OwedTooLarge {}

// Charges that tie on all of this are equal, so the order of the events can't show through.
fn Charge.order(self) -> (Moment, Str, Bool, Moment, Price) {
  (@at, @user[..], @item is :purchase, @earned_at, @price)
}

// Lists each charge whose price isn't zero, in order. The users were replayed under this policy.
pub fn list(policy: Policy, users: [User]) -> List<Charge> {
  // Nothing is charged for twice, or by a campaign that doesn't have its credit.
  claim if succeeds {
    every occasion: Occasion {
      occasion.times_charged(result) <= users.sum(user => occasion.times_credited(user))
    }
  }

  claim if succeeds { keep_to_caps(policy, result) }
  claim if succeeds { result.all(is_owed_as_its_status_says) }

  var all = List<Charge>()
  for done, user in users {
    invariant every occasion: Occasion {
      occasion.times_charged(all) <= users[..done].sum(each => occasion.times_credited(each))
    }

    all.append(fees(policy, user))
    all.append(shares(policy, user))
  }

  all.sort_by(charge => charge.order())
  apply_caps(policy, all)
}

// The period is picked out last, since the charges before it have used up part of their caps.
pub fn list_for(policy: Policy, users: [User], period: Period) -> List<Charge> {
  claim succeeds == (list(policy, users) returns _)
  claim if succeeds {
    list(policy, users) returns whole and result == whole.filter(charge => period.has(charge.at))
  }

  var all = list(policy, users)
  all.retain(charge => period.has(charge.at))
  all
}

spec fn is_uncapped(charge: Charge) -> Bool {
  is_owed_as_its_status_says(charge) and charge.status is not :capped
}

// Each due charge in turn uses up what's left of its campaign's cap for its month.
fn apply_caps(policy: Policy, ordered: [Charge]) -> List<Charge> {
  proved require ordered.all(is_uncapped)

  claim if succeeds {
    keep_to_caps(policy, result) and result.all(is_owed_as_its_status_says)
  }

  claim if succeeds {
    every occasion: Occasion {
      occasion.times_charged(result) == occasion.times_charged(ordered)
    }
  }

  var capped = List<Charge>(), spent = Map<(Text, Month), Price>(), total: Price = 0
  for done, charge in ordered {
    invariant keep_to_caps(policy, capped) and capped.all(is_owed_as_its_status_says)
    invariant every _, sum in spent { sum <= total }
    invariant every campaign: Text {
      every month: Month {
        (spent.get((campaign, month)) else 0).units == cents_owed(capped, campaign, month)
      }
    }

    invariant every occasion: Occasion {
      occasion.times_charged(capped) == occasion.times_charged(ordered[..done])
    }

    account = (charge.campaign, Month.containing(charge.at))
    used = spent.get(account) else 0
    cap = policy.terms_of(charge.campaign).monthly_cap
    owed: Price = if cap is some(most) { min(charge.owed, most.price - used) } else { charge.owed }
    total = total.checked_add(owed) else fail OwedTooLarge {}
    spent[account] = used + owed
    capped.push(Charge {
      ..charge,
      owed,
      status: if owed < charge.owed { :capped } else { charge.status },
    })
  }

  capped
}

fn fees(policy: Policy, user: User) -> List<Charge> {
  claim result.all(is_uncapped)
  claim every occasion: Occasion {
    occasion.times_charged(result)
      <= user.journey.turns.count(turn => occasion.is_turn(user.id, turn))
  }

  turns = user.journey.turns
  var found = List<Charge>()
  for i, turn in turns {
    if fee(policy, user.id, turn, turns.get(i + 1)) is some(charge) { found.push(charge) }
  }

  found
}

// `next` is the user's next turn, which settles the fee.
fn fee(policy: Policy, user: Str, turn: Turn, next: Turn?) -> Charge? {
  campaign = try turn.credit
  terms = policy.terms_of(campaign)
  (item, price) = match turn.stage {
    :new => (Item.new_user, terms.new_fee.price)
    :won_back => (Item.win_back, terms.win_back_fee.price)
    :active | :dormant => return none
  }

  if price == 0 { return none }
  status: Status = if next is none {
    :pending
  } else if next?.stage == :active {
    :due
  } else {
    :waived
  }

  Charge {
    at: next?.at else turn.at,
    user,
    campaign,
    item,
    earned_at: turn.at,
    price,
    owed: if status is :due { price } else { 0 },
    status,
  }
}

fn shares(policy: Policy, user: User) -> List<Charge> {
  claim result.all(is_uncapped)
  claim every occasion: Occasion {
    occasion.times_charged(result)
      <= user.journey.purchases.count(purchase => occasion.is_purchase(user.id, purchase))
  }

  contests = user.journey.turns.filter(turn => turn.stage is :new | :won_back)
  user.journey.purchases.filter_map(purchase => {
    // The last contest by the time of the purchase opened the share window.
    held = contests.partition_point(turn => turn.at <= purchase.at)
    share(policy, user.id, purchase, (try contests.get(held - 1)).at)
  })
}

// `opened` is when the purchase's campaign last took the user's credit.
fn share(policy: Policy, user: Str, purchase: Purchase, opened: Moment) -> Charge? {
  campaign = try purchase.credit
  terms = policy.terms_of(campaign)
  if terms.share_window is some(window) and purchase.at - opened >= window.length { return none }
  price: Price = purchase.amount.mul_div(terms.revenue_share, 100, :half_up) else never
  if price == 0 { return none }
  Charge {
    at: purchase.at,
    user,
    campaign,
    item: :purchase,
    earned_at: purchase.at,
    price,
    owed: price,
    status: :due,
  }
}
