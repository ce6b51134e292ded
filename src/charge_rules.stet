// The terms in which claims about charges are made. Only claims use these.
import ./charges { Charge, Item }
import ./credit { User }
import ./journey { Purchase, Turn }
import ./months { Month }
import ./policy { Policy }

// A user's install, return or purchase, with a campaign that might charge for it.
pub spec data Occasion { user: Text, item: Item, at: Moment, campaign: Text }

pub spec fn Occasion.is_behind(self, charge: Charge) -> Bool {
  charge.user == @user
    and charge.item == @item
    and charge.earned_at == @at
    and charge.campaign == @campaign
}

pub spec fn Occasion.is_turn(self, user: Str, turn: Turn) -> Bool {
  user == @user
    and turn.at == @at
    and turn.credit == @campaign
    and (@item, turn.stage) is (:new_user, :new) | (:win_back, :won_back)
}

pub spec fn Occasion.is_purchase(self, user: Str, purchase: Purchase) -> Bool {
  user == @user and purchase.at == @at and purchase.credit == @campaign and @item is :purchase
}

pub spec fn Occasion.times_charged(self, all: [Charge]) -> Int {
  all.count(charge => @is_behind(charge))
}

// How often it happened to this user, and was credited to that campaign. Purchases can share a
// time.
pub spec fn Occasion.times_credited(self, user: User) -> Int {
  user.journey.turns.count(turn => @is_turn(user.id, turn))
    + user.journey.purchases.count(purchase => @is_purchase(user.id, purchase))
}

pub spec fn is_owed_as_its_status_says(charge: Charge) -> Bool {
  charge.price > 0 and match charge.status {
    :pending | :waived => charge.owed == 0
    :due => charge.owed == charge.price
    :capped => charge.owed < charge.price
  }
}

spec fn is_in(charge: Charge, campaign: Text, month: Month) -> Bool {
  charge.campaign == campaign and Month.containing(charge.at) == month
}

pub spec fn cents_owed(all: [Charge], campaign: Text, month: Month) -> Int {
  all.sum(charge => if is_in(charge, campaign, month) { charge.owed.units } else { 0 })
}

// The full price of the charges that fell due, whether or not they were capped.
pub spec fn cents_due(all: [Charge], campaign: Text, month: Month) -> Int {
  all.sum(charge => if is_in(charge, campaign, month) and charge.status is :due | :capped {
    charge.price.units
  } else {
    0
  })
}

pub spec fn up_to_cap(policy: Policy, campaign: Text, cents: Int) -> Int {
  cap = policy.campaigns.get(campaign)?.monthly_cap else return cents
  min(cents, cap.price.units)
}

// Whether in every month, each campaign is owed what fell due, or its cap if that's less.
pub spec fn keep_to_caps(policy: Policy, all: [Charge]) -> Bool {
  every campaign: Text {
    every month: Month {
      cents_owed(all, campaign, month)
        == up_to_cap(policy, campaign, cents_due(all, campaign, month))
    }
  }
}
