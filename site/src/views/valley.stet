// A picture of the valley. It's drawn from what has been measured, so it gives nothing away.
import ../rules/dam { Gates, Hour, bank_limit, capacity, gate_count }
import ../rules/ledger { Ledger }
import ../rules/schedule { Watch }
import ../words

// These are heights in the picture, measured down from its top.
const crest = 88.0
const bank = 170.0
const bed = 194.0

const calm = Hour { inflow: 0, side: 0, released: 0, spilled: 0, stored: 0 }

pub view Valley(ledger: Ledger, gates: Gates) {
  live now = ledger.hours.size
  live latest = ledger.hours.last() else calm
  live fullness = "{words.percent_full(ledger.stored)} full"
  live warned: Text = if ledger.warning is some(watch) {
    " It was warned on {words.watch(watch)}."
  } else {
    ""
  }

  <svg
    class="valley at-{@now % 24}"
    viewBox="0 20 400 196"
    role="img"
    aria-label="The reservoir is {@fullness}. {town_report(ledger)}.{@warned}"
  >
    <Sky now={@now} rain={min(F64(@latest.side) / 400.0, 1.0)}/>
    <path
      class="far-hills"
      d="M0 84 38 52 70 74 112 46 168 92 214 66 250 88 296 58 350 96 400 76V216H0Z"
    />
    <path class="near-hills" d="M0 78Q70 66 150 98T262 112Q330 100 400 128V216H0Z"/>
    <Town/>
    if ledger.warning is some(watch) { <Siren watch={watch}/> }
    <path
      class="stream"
      style.stroke-width={1.5 + min(F64(@latest.side) / 130.0, 9.0)}
      d="M270 113C250 126 284 136 266 150S252 172 262 194"
    />
    <rect
      class="lake"
      width="150"
      height="120"
      y={bed - (bed - crest) * F64(ledger.stored) / F64(capacity)}
    />
    <Dam gates={gates} spilled={@latest.spilled}/>
    <rect
      class="river"
      class.flooding={@latest.floodwater() > 0}
      x="180"
      width="220"
      height="60"
      y={river_level(@latest.at_town())}
    />
    <path class="concrete" d="M145 {crest}H160L197 196H145Z"/>
    <path class="ground" d="M0 76Q16 90 26 138T84 194H404V220H0Z"/>
    if @latest.side > 90 { <Rain/> }
    <text x="12" y="209">{@fullness}</text>
    <text x="388" y="209" text-anchor="end" class.alarm={ledger.floodwater() > 0}>
      {town_report(ledger)}
    </text>
    <text class="name" x="254" y="126" text-anchor="end">"Side river"</text>
  </svg>
}

fn town_report(ledger: Ledger) -> Text {
  if (ledger.hours.last() else calm).floodwater() > 0 { return "The town is flooding" }
  if ledger.floodwater() > 0 { "The town has been flooded" } else { "The town is dry" }
}

// Any flood reaches the doorsteps, and the worst reach the eaves.
fn river_level(flow: Int) -> F64 {
  share = F64(flow) / F64(bank_limit)
  if flow > bank_limit {
    bank - min(4.0 * share, 13.0)
  } else {
    bed - 3.0 - (bed - bank - 4.0) * share
  }
}

// The clouds keep to the calendar, and are overhead on Thursday morning. Only real rain darkens
// them.
view Sky(now: Int, rain: F64) {
  <linearGradient id="sky" x2="0" y2="1">
    <stop class="zenith" offset="0"/>
    <stop class="horizon" offset="1"/>
  </linearGradient>
  <rect fill="url(#sky)" width="400" height="110"/>
  <circle class="sun" cx="338" cy="46" r="9" opacity={1.0 - rain}/>
  <g
    class="clouds"
    style.translate="{min(now - 66, 0) * 4 + max(now - 90, 0) * 12}px 0"
    style.fill="hsl(215 20% {52.0 - 28.0 * rain}%)"
  >
    for i in 0..12 {
      <ellipse cx={i * 34} cy={22 + i * 7 % 13} rx={30 + i * 5 % 11} ry={13 + i * 3 % 7}/>
    }
  </g>
}

view Rain() {
  for i in 0..40 {
    <path class="rain" d="M{i * 11} {30 + i * 17 % 23}l-30 146"/>
  }
}

view Dam(gates: Gates, spilled: Int) {
  for gate in 0..gate_count {
    y = 176 - gate * 11
    <path
      class="jet"
      class.open={gate < gates}
      d="M{187 - gate * 4} {y}Q{206 + gate * 3} {y} {212 + gate * 6} {bed}"
    />
  }
  if spilled > 0 {
    <path
      class="stream spill"
      style.stroke-width={min(4 + spilled / 300, 12)}
      d="M140 {crest}H160L197 {bed}"
    />
  }
}

view Town() {
  <rect class="bank" x="180" y={bank} width="220" height="30"/>
  <path class="roof" d="M337 142l6-20 6 20Z"/>
  <rect class="wall" x="338" y="142" width="10" height="28"/>
  for i, x in [284, 302, 320, 350, 368, 386] key i {
    eaves = 158 - i * 4 % 7
    <rect class="wall" x={x} y={eaves} width="15" height={170 - eaves}/>
    <path class="roof" d="M{x - 2} {eaves}l9.5-8 9.5 8Z"/>
    <path class="window" d="M{x + 3} {eaves + 3}h3v4h-3Zm6 0h3v4h-3Z"/>
  }
}

// It sounds from the top of the spire.
view Siren(watch: Watch) {
  <g class="siren">
    <circle cx="343" cy="120" r="3"/>
    <path d="M336 115a8 8 0 0 0 0 10m-4-14a14 14 0 0 0 0 18M350 115a8 8 0 0 1 0 10m4-14a14 14 0 0 1 0 18"/>
    <text x="343" y="104" text-anchor="middle">"Warned {words.watch(watch)}"</text>
  </g>
}
