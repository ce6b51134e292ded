// Chooses among the ads that compete for one install or return, and says why the others lost.

pub type AdKind = view | click

// One view or click, with the terms that its campaign has for that kind of ad.
pub data Ad { campaign: Text, kind: AdKind, at: Moment, window: Duration, priority: Int }

// The first rule that puts one eligible ad behind another. They apply in this order.
pub type Defeat = view_against_click | lower_priority | less_recent | later_name | duplicate

// What became of an ad. A `turn` is the time of the install or return that it competed for.
pub type Verdict =
  | won(turn: Moment)
  | beaten(turn: Moment, reason: Defeat, winner: Text)
  | outside_window(turn: Moment)
  | user_was_active    // There was no turn to compete for.
  | already_installed  // The user's first use, after the ad, wasn't an install.
  | expired            // Its window has closed, and no install or return has followed.
  | pending            // Its window is still open, so it may yet compete.

pub fn Verdict.is_rejection(self) -> Bool { self is not :won(_) | :pending }

pub data Ruling { ad: Ad, verdict: Verdict }

pub fn Ad.window_end(self) -> Moment { @at + @window }

// A window includes the ad's own instant and not its end, so a window of zero admits nothing.
pub fn Ad.is_eligible(self, turn: Moment) -> Bool {
  claim result == (0 <= turn.micros() - @at.micros() < @window.micros())

  @at <= turn and turn - @at < @window
}

// Returns why this ad ranks behind its rival, or none if it doesn't.
fn Ad.defeat_by(self, rival: Ad) -> Defeat? {
  if @kind != rival.kind {
    return if @kind is :view { :view_against_click } else { none }
  }

  if @priority != rival.priority {
    return if @priority < rival.priority { :lower_priority } else { none }
  }

  if @at != rival.at {
    return if @at < rival.at { :less_recent } else { none }
  }

  // Names settle a dead heat, so that the order of the input doesn't.
  if @campaign > rival.campaign { :later_name } else { none }
}

// Whether `reason` is a true account of why `loser` lost to `winner`.
pub spec fn explains(reason: Defeat, loser: Ad, winner: Ad) -> Bool {
  same_kind = loser.kind == winner.kind
  same_rank = same_kind and loser.priority == winner.priority
  match reason {
    :view_against_click => loser.kind is :view and winner.kind is :click
    :lower_priority => same_kind and loser.priority < winner.priority
    :less_recent => same_rank and loser.at < winner.at
    :later_name => same_rank and loser.at == winner.at and loser.campaign > winner.campaign
    :duplicate => same_rank and loser.at == winner.at and loser.campaign == winner.campaign
  }
}

// Returns the position of the ad that wins a turn, or none if no ad is eligible.
pub fn find_winner(ads: [Ad], turn: Moment) -> Int? {
  claim (result is none) == every ad in ads { not ad.is_eligible(turn) }
  claim if result is some(best) { 0 <= best < ads.size and ads[best].is_eligible(turn) }
  claim if result is some(best) {
    every ad in ads {
      if ad.is_eligible(turn) { ads[best].defeat_by(ad) is none }
    }
  }

  // An eligible click beats any view, whatever their priorities and times.
  claim if ads.any(ad => ad.kind is :click and ad.is_eligible(turn)) {
    result is some(best) and ads[best].kind is :click
  }

  var leader: Int? = none
  for position, ad in ads {
    if not ad.is_eligible(turn) { continue }
    if leader is some(best) and ads[best].defeat_by(ad) is none { continue }
    leader = position
  }

  leader
}

pub data Outcome { winner: Text?, rulings: List<Ruling> }

// Rules on every ad that competes for a turn.
pub fn judge(ads: [Ad], turn: Moment) -> Outcome {
  claim result.rulings.size == ads.size
  claim every i in 0..ads.size { result.rulings[i].ad == ads[i] }
  claim result.winner == find_winner(ads, turn).map(best => ads[best].campaign)

  // Only the winner is told that it won, and the reason that each other ad is given is true.
  claim every i in 0..ads.size {
    match result.rulings[i].verdict {
      :won(at) => at == turn and find_winner(ads, turn) == i
      :outside_window(at) => at == turn and not ads[i].is_eligible(turn)
      :beaten(at, reason, winner) => at == turn
        and ads[i].is_eligible(turn)
        and find_winner(ads, turn) is some(best)
        and best != i
        and winner == ads[best].campaign
        and explains(reason, ads[i], ads[best])
      else => false
    }
  }

  best = find_winner(ads, turn) else return Outcome {
    winner: none,
    rulings: ads.map(ad => Ruling { ad, verdict: :outside_window(turn) }),
  }

  winner = ads[best]
  var rulings = List<Ruling>()
  for position, ad in ads {
    verdict: Verdict = if position == best {
      :won(turn)
    } else if ad.is_eligible(turn) {
      :beaten(turn, ad.defeat_by(winner) else :duplicate, winner.campaign)
    } else {
      :outside_window(turn)
    }

    rulings.push(Ruling { ad, verdict })
  }

  Outcome { winner: winner.campaign, rulings }
}
