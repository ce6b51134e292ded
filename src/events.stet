// The things that happen to a user, which the library replays.

pub type Money = Decimal(2)
pub type Price = Money where it >= 0

// A view or a click names its campaign.
pub type Action = view(Text) | click(Text) | install | session | purchase(Price)

pub data Event { at: Moment, user: Text, action: Action }

// Whether it shows the user in the app. Seeing or clicking an ad doesn't keep anyone active.
pub spec fn Event.is_use(self) -> Bool { @action is :install | :session | :purchase(_) }

pub spec fn Event.cents(self) -> Int {
  if @action is :purchase(amount) { amount.units } else { 0 }
}

// Events replay in this order. At one instant, ads come before the install that they led to, and
// that before any use of the app, so the order of the input can't move credit. Sessions have a step
// of their own, so that no purchase comes between one and its repeats.
pub fn Event.order(self) -> (Moment, Int) {
  step = match @action {
    :view(_) | :click(_) => 0
    :install => 1
    :session => 2
    :purchase(_) => 3
  }

  (@at, step)
}

// A user's installs at one instant count as one, and so do their sessions. Equal purchases and
// equal ads all count.
pub fn Event.repeats(self, other: Event) -> Bool {
  @at == other.at and (@action, other.action) is (:install, :install) | (:session, :session)
}
