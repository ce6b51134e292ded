// Makes rows and periods to try the model on.
import random
import ./model { Kind, Name, Person, Row, Rules, Spelling, Tick }

pub data RowOnTick { tick: Tick, person: Person, kind: Kind, campaign: Name, cents: u8 }

pub fn placed_rows(rules: Rules, rows: [RowOnTick]) -> List<Row> {
  rows.map(row => Row {
    at: rules.time_of(row.tick),
    person: row.person,
    kind: row.kind,
    campaign: row.campaign,
    cents: row.cents,
  })
}

// Generated ticks lean toward the ends of their range, which leaves few lapses and close contests.
pub fn even_rows(rules: Rules, count: Size, edit rng: random.Rng) -> List<Row> {
  List.filled_by(count, _ => Row {
    at: rules.time_of(rng.below(16)),
    person: Person.all[rng.below(2)],
    kind: Kind.all[rng.below(if rng.below(2) == 0 { 2 } else { 5 })],
    campaign: Name.all[rng.below(3)],
    cents: u8(rng.below(256)),
  })
}

// Each is on a tick, a microsecond to one side of it, or anywhere before the next.
pub fn ragged_rows(rules: Rules, seed: u32) -> List<Row> {
  var rng = random.new(seed)
  count = 1 + rng.below(30)
  even_rows(rules, count, edit rng).map(row => {
    shifts = [0, -1, 1, rng.below(rules.scale.micros)]
    Row { ..row, at: row.at + shifts[rng.below(4)] }
  })
}

pub fn respelled(rows: [Row], seed: u32) -> List<Row> {
  var rng = random.new(seed ^ 1)
  rows.map(row => Row {
    ..row,
    spelling: if rng.below(3) == 0 { :date } else { Spelling.all[rng.below(3)] },
  })
}

// A start for a period, no later than `now`. It's at an event, or a lapse that could follow it, or
// a microsecond to one side.
pub fn some_start(rules: Rules, rows: [Row], now: Int, seed: u32) -> Int {
  var rng = random.new(~seed)
  at = rows[rng.below(rows.size)].at + rng.below(2) * rules.inactivity_micros()
  min(at + rng.below(3) - 1, now)
}
