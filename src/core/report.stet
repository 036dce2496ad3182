// What's kept of a station's reports. Runners who pass an empty table open nothing, which mustn't
// be taken for a lack of thirst. So besides the last report, it keeps the one before each time that
// the table may have been empty.
import sql { Row }
import ./units { Cases }

// A captain's word that the station had opened this many cases in all.
pub data Report is Row { at: Moment, opened: Cases }

// The cases that a station has opened, and those on its books.
pub type Supply = Int where 0 <= it <= 2_000_000_000

// Until then, the station had only had `supply` cases to open all day. So its table may have been
// empty for a while since the report `after`, or since the gun if there had been none.
pub data DrySpell { after: Report?, until: Moment, supply: Supply }

pub fn DrySpell.opened_before(self) -> Cases { @after?.opened else 0 }

pub data Log { last: Report? = none, dry_spells: List<DrySpell> = [] }

// `on_hand` is what the report leaves on the books. `is_correction` is only for putting right an
// inherited report, which can't be taken out of the log as any other is.
pub fn Log.add_report(edit self, report: Report, on_hand: Cases, is_correction: Bool = false) {
  // A report that comes in late is from before these ended.
  spanning = @dry_spells.filter(spell => spell.until > report.at and spell.supply >= report.opened)

  // A correction takes the last report's place, and may show that the table never was empty.
  last = copy @last
  if is_correction {
    @dry_spells.retain(spell => {
      spell.supply <= report.opened and (spell.after != last or spell.until <= report.at)
    })
  }

  if on_hand == 0 and (not is_correction or report.opened > (last?.opened else -1)) {
    @add_dry_spell(DrySpell { after: last, until: report.at, supply: report.opened })
  }

  for spell in spanning { @add_dry_spell(DrySpell { ..spell, after: report }) }
  @last = report
}

// More cases have come, and `supply` is what it had before them.
pub fn Log.add_restock(edit self, at: Moment, supply: Supply) {
  @add_dry_spell(DrySpell { after: @last, until: at, supply })
}

// If nothing was opened or brought between two spells, they're one.
fn Log.add_dry_spell(edit self, spell: DrySpell) {
  edit same = @dry_spells.first_where(each => {
    each.supply == spell.supply and each.opened_before() == spell.opened_before()
  }) else return @dry_spells.push(spell)

  same.until = max(same.until, spell.until)
  if same.after is some(kept) and spell.after is some(new) and new.at < kept.at { same.after = new }
}

// ## Events
// A later entry can change what an earlier one showed. So they're all kept, and the log can be
// worked out again from them.

pub type Kind =
  | report
  | correction
  | first_delivery
  | restock
  | write_off
  | write_off_taken_back
  | delivery_taken_back

pub Kind is Row

// Something that was entered at a station. `supply` leaves out any cases that it brought or took
// away, and only a report or a correction has `opened`.
pub data Event is Row { kind: Kind, at: Moment, supply: Supply, opened: Cases = 0 }

fn Event.report(self) -> Report { Report { at: @at, opened: @opened } }

// Whether the log has to be replayed with this event, since adding it at the end won't do.
pub fn Log.is_revised_by(self, event: Event) -> Bool {
  match event.kind {
    :correction => true
    :write_off | :write_off_taken_back | :delivery_taken_back => event.supply == @last?.opened
    :report | :first_delivery | :restock => false
  }
}

// `later` has the events that were entered after this one.
pub fn Log.add(edit self, event: Event, later: [Event] = []) {
  match event.kind {
    :report | :correction => {
      on_hand = if are_rest_lost(event.opened, later) { 0 } else { event.supply - event.opened }
      @add_report(event.report(), on_hand, is_correction: event.kind == :correction)
    }
    // It's taken to have been there from the start, unless the station has already reported.
    :first_delivery => if @last is not none { @add_restock(event.at, event.supply) }
    :restock => @add_restock(event.at, event.supply)
    :write_off | :write_off_taken_back | :delivery_taken_back => {}
  }
}

// Whether write-offs or taken-back deliveries leave none of the cases that a report hadn't opened,
// before more come or there's another report. One that's at once taken back doesn't count.
fn are_rest_lost(opened: Cases, later: [Event]) -> Bool {
  for at, event in later {
    is_loss = match event.kind {
      :write_off => later.get(at + 1)?.kind != :write_off_taken_back
      :delivery_taken_back => true
      :write_off_taken_back => false
      :report | :correction | :first_delivery | :restock => break
    }

    if is_loss and event.supply <= opened { return true }
  }

  false
}

// `inherited` is the log as it stood before the first event was kept.
pub fn replay(take inherited: Log, events: [Event]) -> Log {
  standing = without_mistakes(inherited.last, events)
  var log = inherited
  for at, event in standing { log.add(event, later: standing[at + 1..]) }
  log
}

// Leaves out each report that has been corrected, or can't come before the next one that's kept.
// The rest become ordinary reports, unless the first has to take the inherited one's place.
fn without_mistakes(inherited: Report?, events: [Event]) -> List<Event> {
  var kept = List<Event>(), next: Report? = none, is_corrected = false
  for _, event in reverse events {
    if event.kind is not :report | :correction {
      kept.push(event)
      continue
    }

    if not is_corrected and event.report().can_come_before(next) {
      next = event.report()
      kept.push(Event { ..event, kind: :report })
    }

    is_corrected = event.kind == :correction
  }

  kept.reverse()
  is_inherited_wrong = inherited is some(last) and (is_corrected or not last.can_come_before(next))
  if is_inherited_wrong and edit kept.first_where(event => event.kind == :report) is some(first) {
    first.kind = :correction
  }

  kept
}

fn Report.can_come_before(self, next: Report?) -> Bool {
  later = next else return true
  @opened <= later.opened and @at <= later.at
}
