// The list of nudges that's offered on the screen, and the words for them.
import ./geometry { meters }
import ./house { House }
import ./layout { Layout }
import ./nudges { Batch, Nudge }

pub type Offer {
  pub readonly nudges: List<Nudge>,
  // The nudge that Enter would take.
  pub readonly chosen: Size,
  // What taking them all would do.
  pub readonly batch: Batch,
} where chosen < nudges.size
  claim every nudge in @batch.nudges { @nudges.has(nudge) }

// Returns none if no nudge would save a cut.
pub fn Offer.for_layout(laid: Layout) -> Offer? {
  found = nudges.suggest(laid)
  if found.is_empty() { return none }
  Offer { nudges: found, chosen: 0, batch: nudges.batch_of(laid, found) }
}

// Moves the choice up or down the list, and around its ends.
pub fn Offer.stepped(self, step: i8) -> Offer {
  Offer { ..self, chosen: (@chosen + step).floor_mod(@nudges.size) }
}

pub fn nudge_text(house: House, nudge: Nudge) -> Text {
  var steps = List<Text>()
  (back, forward) = if nudge.before.axis is :east_west {
    ("west", "east")
  } else {
    ("north", "south")
  }

  if nudge.slide() != 0 {
    steps.push("move {nudge.slide().abs()} cm {if nudge.slide() < 0 { back } else { forward }}")
  }

  if nudge.widening() > 0 { steps.push("widen to {meters(nudge.after.width)} m") }
  name = "{house.opening_name(nudge.index)}, {nudge.before.kind.title}"
  "{name}: {steps.join(" and ")}. Saves {nudge.saves.with_noun("cut", "cuts")}"
}

pub fn batch_hint(batch: Batch) -> Text {
  hint = "take all, saving {batch.saves.with_noun("cut", "cuts")}"
  if batch.skipped == 0 { hint } else { "{hint} (skips {batch.skipped})" }
}

pub fn batch_report(batch: Batch) -> Text {
  openings = batch.nudges.size.with_noun("opening", "openings")
  done = "Nudged {openings}. Saved {batch.saves.with_noun("cut", "cuts")}."
  if batch.skipped == 0 { return done }
  "{done} Skipped {batch.skipped.with_noun("nudge", "nudges")} that clashed."
}
