// Gives the library the model's rules and rows. The model itself uses none of this.
import ./credit { Report }
import ./events { Action, Event, Money }
import ./model { Name, Row, Rules, moment }
import ./periods { Period }
import ./policy { Amount, Campaign, Policy, Span }

fn span_of(rules: Rules, ticks: Int) -> Span { Span { length: 1us * (ticks * rules.scale.micros) } }

fn amount_of(cents: u8) -> Amount { Amount { price: Money.units(cents) } }

pub fn policy_for(rules: Rules) -> Policy {
  campaigns = Map.of(Name.all, name => {
    terms = rules.terms[Int(name)]
    (
      Text(name.name),
      Campaign {
        network: rules.network(name),
        click_window: span_of(rules, terms.click_ticks),
        view_window: span_of(rules, terms.view_ticks),
        priority: terms.priority,
        new_fee: amount_of(terms.new_fee),
        win_back_fee: amount_of(terms.win_back_fee),
        revenue_share: terms.percent,
        share_window: terms.share_ticks.map(ticks => span_of(rules, ticks)),
        monthly_cap: terms.cap.map(amount_of),
      },
    )
  })

  Policy { inactivity: span_of(rules, rules.inactivity), campaigns }
}

pub fn period_from(from: Int?) -> Period {
  if from is some(start) { :since(moment(start)) } else { :all_time }
}

pub fn replay_rows(rules: Rules, rows: [Row], now: Int, from: Int? = none) -> Report {
  log = rows.map(row => {
    action: Action = match row.kind {
      :view => :view(row.campaign.name)
      :click => :click(row.campaign.name)
      :install => :install
      :session => :session
      :purchase => :purchase(Money.units(row.cents))
    }

    Event { at: moment(row.at), user: row.person.name, action }
  })

  credit.replay_for(policy_for(rules), log, period_from(from), moment(now))
}
