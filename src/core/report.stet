// What's kept of a station's reports. Runners who pass an empty table open nothing, which mustn't
// be taken for a lack of thirst. So besides the last report, it keeps the one before each time that
// the table may have been empty.
import sql { Row }
import ./units { Cases }

// A captain's word that the station had opened this many cases in all.
pub data Report is Row { at: Moment, opened: Cases }

// The cases that a station has opened, and those on its books.
pub type Supply = Int where 0 <= it <= 2_000_000_000

// Until then, the station had only had `supply` cases to open all day. So its table may have been
// empty for a while since the report `after`, or since the gun if there had been none.
pub data DrySpell { after: Report?, until: Moment, supply: Supply }

pub fn DrySpell.opened_before(self) -> Cases { @after?.opened else 0 }

pub data Log { last: Report? = none, dry_spells: List<DrySpell> = [] }

// `on_hand` is what the report leaves on the books.
pub fn Log.add_report(edit self, report: Report, on_hand: Cases, is_correction: Bool = false) {
  // A report that comes in late is from before these ended.
  spanning = @dry_spells.filter(spell => spell.until > report.at and spell.supply >= report.opened)

  // A correction takes the last report's place, and may show that the table never was empty.
  last = copy @last
  if is_correction {
    @dry_spells.retain(spell => {
      spell.supply <= report.opened and (spell.after != last or spell.until <= report.at)
    })
  }

  if on_hand == 0 and (not is_correction or report.opened > (last?.opened else -1)) {
    @add_dry_spell(DrySpell { after: last, until: report.at, supply: report.opened })
  }

  for spell in spanning { @add_dry_spell(DrySpell { ..spell, after: report }) }
  @last = report
}

// More cases have come, and `on_hand` is what was on the books before them.
pub fn Log.add_restock(edit self, at: Moment, on_hand: Cases) {
  @add_dry_spell(DrySpell { after: @last, until: at, supply: on_hand + (@last?.opened else 0) })
}

// If nothing was opened or brought between two spells, they're one.
fn Log.add_dry_spell(edit self, spell: DrySpell) {
  edit same = @dry_spells.first_where(each => {
    each.supply == spell.supply and each.opened_before() == spell.opened_before()
  }) else return @dry_spells.push(spell)

  same.until = max(same.until, spell.until)
  if same.after is some(kept) and spell.after is some(new) and new.at < kept.at { same.after = new }
}
