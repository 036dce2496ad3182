import ./samples { minute, opened_by }

// It had opened 150 of its 200 cases by minute 25, and the rest by minute 30.
fn gone_dry() -> Log {
  var log = Log {}
  log.add_report(opened_by(25, 150), on_hand: 50)
  log.add_report(opened_by(30, 200), on_hand: 0)
  log
}

test "however often an empty station reports, just the reports around its last case are kept" {
  var log = gone_dry()
  for now in 31..60 { log.add_report(opened_by(now, 200), on_hand: 0) }
  log.add_restock(minute(60), supply: 200)
  expect log.dry_spells == [
    DrySpell { after: opened_by(25, 150), until: minute(30), supply: 200 },
    DrySpell { after: opened_by(30, 200), until: minute(60), supply: 200 },
  ]
}

test "a correction to a lower total shows that the table never was empty" {
  var log = gone_dry()
  log.add_report(opened_by(35, 200), on_hand: 0)
  log.add_report(opened_by(40, 170), on_hand: 30, is_correction: true)
  expect log.dry_spells.is_empty()
}

test "a report's time can be corrected either way, even after a restock" {
  right = opened_by(each(28, 40), 200)
  var log = gone_dry()
  log.add_restock(minute(50), supply: 200)
  log.add_report(right, on_hand: 100, is_correction: true)
  expect log.dry_spells.map(spell => spell.after) == [some(opened_by(25, 150)), some(right)]
}
