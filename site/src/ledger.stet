// The panel that keeps the totals, and tells what has come of the latest gifts.
import ./stage
import ./world/gift { Dye }
import ./world/summary { Entry }

pub view Ledger() {
  <aside class="panel ledger" aria-label="Ledger">
    <dl>
      <Total label="Crabs" count={stage.latest.crabs}/>
      <Total label="Gifts" count={stage.latest.gifts}/>
      <Total label="Moves" count={stage.latest.moves}/>
      <Total label="Best chain" count={stage.latest.longest_chain}/>
    </dl>
    <ul>
      for entry in stage.latest.entries { <GiftRow entry={entry}/> }
    </ul>
  </aside>
}

view Total(label: Str, count: Size) {
  <div><dt>{label}</dt><dd>{count.with_commas()}</dd></div>
}

view GiftRow(entry: Entry) {
  <li>
    <button
      class="plain"
      aria-pressed={stage.picked_gift == entry.id}
      on.click={stage.pick_gift(entry)}
    >
      <Dot dye={entry.dye}/>
      <span>{entry.title}<small>{entry.news}</small></span>
    </button>
  </li>
}

pub view Dot(dye: Dye) {
  hex = dye.hex

  <svg class="dot" viewBox="-5 -5 10 10" aria-hidden="true">
    <circle r="5" fill="rgb({hex >> 16} {(hex >> 8) & 255} {hex & 255})"/>
  </svg>
}
