// The panel that keeps the totals, and tells what has come of the latest gifts.
import ./rules/colony { VacancyId }
import ./viewport
import ./world/beach { Beach }
import ./world/gift { Dye }
import ./world/summary { Entry, Summary }

var summary = Summary {}

// The gift whose thread stands out from the others.
pub var picked_gift: VacancyId? = none

// Call this on each frame.
pub fn update(beach: Beach) {
  fresh = Summary.of(beach)

  // A new gift unpicks an old one, or its own thread would be faint.
  is_listed = fresh.entries.any(entry => @picked_gift == entry.id)
  if fresh.gifts > @summary.gifts or not is_listed { @picked_gift = none }
  if fresh != @summary { @summary = fresh }
}

// Picks a gift and turns to it, or unpicks it if it's picked already.
fn toggle_gift(entry: Entry) {
  if @picked_gift == entry.id {
    @picked_gift = none
  } else {
    @picked_gift = entry.id
    viewport.turn_to(entry.origin)
  }
}

pub view Ledger() {
  <aside class="panel ledger" aria-label="Ledger">
    <dl>
      <Total label="Crabs" count={@summary.crabs}/>
      <Total label="Gifts" count={@summary.gifts}/>
      <Total label="Moves" count={@summary.moves}/>
      <Total label="Best chain" count={@summary.longest_chain}/>
    </dl>
    <ul>
      for entry in @summary.entries { <GiftRow entry={entry}/> }
    </ul>
  </aside>
}

view Total(label: Str, count: Size) {
  <div><dt>{label}</dt><dd>{count.with_commas()}</dd></div>
}

view GiftRow(entry: Entry) {
  <li>
    <button class="plain" aria-pressed={@picked_gift == entry.id} on.click={toggle_gift(entry)}>
      <Dot dye={entry.dye}/>
      <span>{entry.title}<small>{entry.news}</small></span>
    </button>
  </li>
}

pub view Dot(dye: Dye) {
  hex = dye.hex

  <svg class="dot" viewBox="-5 -5 10 10" aria-hidden="true">
    <circle r="5" fill="rgb({hex >> 16} {(hex >> 8) & 255} {hex & 255})"/>
  </svg>
}
