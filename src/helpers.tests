// Helpers for the tests of any module.
import ./plan { Plan }
import ./workout

pub fn plan_of(text: Str) -> Plan { plan.expand(workout.parse(text)) }

// Puts one space between words, so that a test needn't spell out a screen's or a table's padding.
pub fn squeezed(text: Str) -> Text { text.words().list().join(" ") }
