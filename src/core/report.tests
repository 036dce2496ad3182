import ./samples { corrected, log_after, minute, opened_by, reported, restocked }

// It had opened 150 of its 200 cases by minute 25, and the rest by minute 30.
fn gone_dry() -> List<Event> {
  [reported(25, 150, supply: 200), reported(30, 200, supply: 200)]
}

test "however often an empty station reports, just the reports around its last case are kept" {
  var events = gone_dry()
  for now in 31..60 { events.push(reported(now, 200, supply: 200)) }
  events.push(restocked(60, supply: 200))
  expect log_after(events).dry_spells == [
    DrySpell { after: opened_by(25, 150), until: minute(30), supply: 200 },
    DrySpell { after: opened_by(30, 200), until: minute(60), supply: 200 },
  ]
}

test "only a correction may be lower or older than the last report, and none is from the future" {
  (log, now) = (log_after(gone_dry()), minute(60))
  expect log.refusal(opened_by(each(30, 60), 200), is_correction: false, now) is none
  for earlier in [opened_by(29, 200), opened_by(30, 199)] {
    expect log.refusal(earlier, is_correction: false, now) == :old_report
    expect log.refusal(earlier, is_correction: true, now) is none
  }

  expect log.refusal(opened_by(61, 199), is_correction: each(true, false), now) == :wrong_time
}

// The log is inherited if the earlier events came before any were kept.
fn log_corrected_by(correction: Event, earlier: [Event], is_inherited: Bool) -> Log {
  if is_inherited { return replay(log_after(earlier), [correction]) }
  log_after(earlier + [correction])
}

test "a correction to a lower total shows that the table never was empty" {
  earlier = gone_dry() + [reported(35, 200, supply: 200)]
  log = log_corrected_by(corrected(40, 170, supply: 200), earlier, is_inherited: each(true, false))
  expect log.dry_spells.is_empty()
}

test "an inherited report's time can be corrected either way, even after a restock" {
  (at, earlier) = (each(28, 40), gone_dry() + [restocked(50, supply: 200)])
  log = log_corrected_by(corrected(at, 200, supply: 300), earlier, is_inherited: true)
  expect log.dry_spells.map(spell => spell.after)
    == [some(opened_by(25, 150)), some(opened_by(at, 200))]
}

test "so can any other's, which then counts as a report that came in late" {
  (at, earlier) = (each(28, 40), gone_dry() + [restocked(50, supply: 200)])
  log = log_corrected_by(corrected(at, 200, supply: 300), earlier, is_inherited: false)
  expect log.dry_spells == [
    DrySpell { after: opened_by(25, 150), until: minute(50), supply: 200 },
    DrySpell { after: opened_by(at, 200), until: minute(50), supply: 200 },
  ]
}

test "only an inherited mistake is left standing before an empty table, and only if it was lower" {
  (mistake, is_inherited) = (each(190, 200), each(true, false))
  earlier = [reported(25, 150, supply: 200), reported(30, mistake, supply: 200)]
  log = log_corrected_by(corrected(30, 200, supply: 200), earlier, is_inherited)
  before = if is_inherited and mistake == 190 { opened_by(30, 190) } else { opened_by(25, 150) }
  expect log.dry_spells == [DrySpell { after: before, until: minute(30), supply: 200 }]
}
