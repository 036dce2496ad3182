// What's kept of a station's reports. Runners who pass an empty table open nothing, which mustn't
// be taken for a lack of thirst. So besides the last report, it keeps the one before each time that
// the table may have been empty.
import sql { Row }
import ./stock { Stock }
import ./units { Cases }

// A captain's word that the station had opened this many cases in all.
pub data Report is Row { at: Moment, opened: Cases }

fn Report.can_come_before(self, next: Report) -> Bool { @opened <= next.opened and @at <= next.at }

// The cases that a station has opened, and those on its books.
pub type Supply = Int where 0 <= it <= 2_000_000_000

// Until then, the station had only had `supply` cases to open all day. So its table may have been
// empty for a while since the report `after`, or since the gun if there had been none.
pub data DrySpell { after: Report?, until: Moment, supply: Supply }

pub fn DrySpell.opened_before(self) -> Cases { @after?.opened else 0 }

pub data Log { last: Report? = none, dry_spells: List<DrySpell> = [] }

pub type Refusal = wrong_time | old_report

// Whether to refuse a new report. The station's stock says if it has that many cases.
pub fn Log.refusal(self, report: Report, is_correction: Bool, now: Moment) -> Refusal? {
  if report.at > now { return :wrong_time }
  if is_correction { return none }
  if @last is some(last) and not last.can_come_before(report) { :old_report } else { none }
}

// `leaves_none` says that the station had no cases left once these were opened.
fn Log.add_report(edit self, report: Report, leaves_none: Bool) {
  spanning = @spells_spanning(report)
  if leaves_none {
    @add_dry_spell(DrySpell { after: @last, until: report.at, supply: report.opened })
  }

  for spell in spanning { @add_dry_spell(spell) }
  @last = report
}

// A report that comes in late is from before some spells ended. Returns the rest of each of those.
fn Log.spells_spanning(self, report: Report) -> List<DrySpell> {
  @dry_spells
    .filter(spell => spell.until > report.at and spell.supply >= report.opened)
    .map(spell => DrySpell { ..spell, after: report })
}

// More cases have come, and `supply` is what it had before them.
fn Log.add_restock(edit self, at: Moment, supply: Supply) {
  @add_dry_spell(DrySpell { after: @last, until: at, supply })
}

// If nothing was opened or brought between two spells, they're one.
fn Log.add_dry_spell(edit self, spell: DrySpell) {
  edit same = @dry_spells.first_where(each => {
    each.supply == spell.supply and each.opened_before() == spell.opened_before()
  }) else return @dry_spells.push(spell)

  same.until = max(same.until, spell.until)
  if same.after is some(kept) and spell.after is some(new) and new.at < kept.at { same.after = new }
}

// ## Events
// A later entry can change what an earlier one showed. So they're all kept, and the log can be
// worked out again from them.

pub type Kind =
  | report
  | correction
  | first_delivery
  | restock
  | write_off
  | write_off_taken_back
  | delivery_taken_back

pub Kind is Row

// Something that was entered at a station. `supply` leaves out any cases that it brought or took
// away, and only a report or a correction has `opened`.
pub data Event is Row { kind: Kind, at: Moment, supply: Supply, opened: Cases = 0 }

// `stock` may be from before the report or after it.
pub fn Event.of_report(report: Report, is_correction: Bool, stock: Stock) -> Event {
  kind: Kind = if is_correction { :correction } else { :report }
  Event { kind, at: report.at, supply: supply_of(stock), opened: report.opened }
}

// A delivery, an unloading or a write-off, with the station's stock before and after it.
pub fn Event.of_change(kind: Kind, at: Moment, before: Stock, after: Stock) -> Event {
  Event { kind, at, supply: min(supply_of(before), supply_of(after)) }
}

fn supply_of(stock: Stock) -> Supply { stock.opened + stock.on_hand }

fn Event.report(self) -> Report? {
  if @kind is :report | :correction { Report { at: @at, opened: @opened } } else { none }
}

// Whether the log has to be replayed with this event, since adding it at the end won't do.
pub fn Log.is_revised_by(self, event: Event) -> Bool {
  match event.kind {
    :correction => true
    :write_off | :write_off_taken_back | :delivery_taken_back => event.supply == @last?.opened
    :report | :first_delivery | :restock => false
  }
}

// `later` has the events that were entered after this one.
pub fn Log.add(edit self, event: Event, later: [Event] = []) {
  match event.kind {
    :report | :correction =>
      @add_report(Report { at: event.at, opened: event.opened }, event.leaves_none(later))
    // It's taken to have been there from the start, unless the station has already reported.
    :first_delivery => if @last is not none { @add_restock(event.at, event.supply) }
    :restock => @add_restock(event.at, event.supply)
    :write_off | :write_off_taken_back | :delivery_taken_back => {}
  }
}

// Whether this report opened the last case, or write-offs or taken-back deliveries then took the
// rest, before more came or there was another report. One that's at once taken back doesn't count.
fn Event.leaves_none(self, later: [Event]) -> Bool {
  if @supply == @opened { return true }

  for at, event in later {
    is_loss = match event.kind {
      :write_off => later.get(at + 1)?.kind != :write_off_taken_back
      :delivery_taken_back => true
      :write_off_taken_back => false
      :report | :correction | :first_delivery | :restock => break
    }

    if is_loss and event.supply <= @opened { return true }
  }

  false
}

// ## Corrections
// A correction is an ordinary report, in a log that's worked out as if the mistakes had never been
// made.

// `inherited` is the log as it stood before the first event was kept.
pub fn replay(take inherited: Log, events: [Event]) -> Log {
  Sifted { standing, hindsight } = without_mistakes(events)
  var mistake = if inherited.last is some(last) and hindsight.rules_out(last) {
    some(last)
  } else {
    none
  }

  var log = inherited
  for at, event in standing {
    later = standing[at + 1..]
    if event.report() is some(right) and mistake.take() is some(wrong) {
      log.replace_inherited(wrong, right, event.leaves_none(later))
    } else {
      log.add(event, later)
    }
  }

  log
}

// What the reports after some point say of the one before it. `next` is the first that stands, and
// `is_corrected` says that the very first was a correction.
data Hindsight { next: Report? = none, is_corrected: Bool = false }

fn Hindsight.rules_out(self, report: Report) -> Bool {
  @is_corrected or (@next is some(next) and not report.can_come_before(next))
}

// The events that stand, and what they all say of a report that came before them.
data Sifted { standing: List<Event>, hindsight: Hindsight }

fn without_mistakes(events: [Event]) -> Sifted {
  var standing = List<Event>(), hindsight = Hindsight {}
  for _, event in reverse events {
    report = event.report() else {
      standing.push(event)
      continue
    }

    if not hindsight.rules_out(report) {
      standing.push(event)
      hindsight.next = report
    }

    hindsight.is_corrected = event.kind == :correction
  }

  standing.reverse()
  Sifted { standing, hindsight }
}

// An inherited report has no event to leave out. So the spells that the right one disproves are
// dropped, and the mistake is only taken to have come before an empty table if it was lower.
fn Log.replace_inherited(edit self, wrong: Report, right: Report, leaves_none: Bool) {
  spanning = @spells_spanning(right)
  @dry_spells.retain(spell => {
    spell.supply <= right.opened and (spell.after != wrong or spell.until <= right.at)
  })

  for spell in spanning { @add_dry_spell(spell) }
  @add_report(right, leaves_none and wrong.opened < right.opened)
}
