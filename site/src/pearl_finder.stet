// What you ask of a pearl, and the pearls that meet it from the heart onward.
import storage
import ./journey
import ./rules/pearl_search { pearls_in }
import ./rules/pearls { Enough, Gap, Standard }

live saved = storage.slot("pearl-standard", Standard {})

pub live standard = @saved.value
pub live pearls = pearls_in(journey.branch, @standard)

pub fn ask_for_games(enough: Enough) { @saved.change(it => it.enough = enough) }
pub fn ask_for_gap(gap: Gap) { @saved.change(it => it.gap = gap) }
