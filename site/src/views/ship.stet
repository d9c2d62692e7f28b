// The scenery, for use inside the deck's <svg>. Each perch has a ledge for each species.
import ../rules/table { Perch, Species }

// Where the middle of a ledge is.
pub table ledge_x(perch: Perch) -> Int {
  :rigging => 440
  :cargo   => 728
  :crane   => 1010
}

pub fn ledge_y(species: Species) -> Int { 82 + 36 * Int(species) }

pub view Ship() {
  <Rigging/>
  <Bridge/>
  <Cargo/>
  <Crane/>
  <path class="rail" d="M176 212H1160"/>
  <path class="stanchions" d="M176 218H1160"/>
  <path class="hull" d="M168 224H1150L1172 208H1292Q1272 250 1238 286H200Q172 262 168 224Z"/>
  <path class="sheer" d="M170 229H1152L1174 213H1288"/>
  <text class="name" x="1232" y="243">"SAFE PERCH"</text>
}

view Bridge() {
  <path class="funnel" d="M196 104L200 58H228L234 104Z"/>
  <path class="dark" d="M199 68L200 58H228L229.3 68Z"/>
  <path class="house" d="M186 224V104H242V72H318L312 104V224Z"/>
  <path class="dark" d="M250 80H314L311.5 93H250Z"/>
  <path class="trim" d="M238 71H322M182 104H314M186 142H312M186 180H312M280 70V40M270 50H290"/>
  for y in [122, 160] {
    for x in 206..300 by 22 { <circle class="porthole" cx={x} cy={y} r="4.5"/> }
  }
  <circle class="lifebuoy" cx="286" cy="198" r="7.5"/>
}

view Rigging() {
  for species in Species.all { <path class="wire" d="M312 {ledge_y(species)}H572"/> }
  <path class="wire" d="M280 42Q430 58 572 22"/>
  for flag in 0..9 {
    // The flags hang from the top wire, which is a parabola.
    along = F64(flag + 1) / 10.0
    y = 42.0 + along * (32.0 - 52.0 * along)
    <path class="paint-{flag % 4}" d="M{274.0 + along * (300.0 - 8.0 * along)} {y}h12l-6 12Z"/>
  }
  <path class="mast" d="M572 224V16M560 32H584"/>
}

view Cargo() {
  for species in Species.all {
    (tier, y) = (Int(species), ledge_y(species))
    for side in 0..2 {
      x = 604 + 125 * side
      <rect class="paint-{(tier + 2 * side) % 4}" x={x} y={y} width="123" height="35" rx="1.5"/>
      <path class="ribs" d="M{x + 7} {y + 19}h112"/>
    }
    <path class="ledge" d="M601 {y + 1}H855"/>
  }
}

view Crane() {
  <path class="wire" d="M888 88V190M1130 88V190M886 82L1166 26L1216 82"/>
  for species in Species.all[1..] { <path class="beam" d="M882 {ledge_y(species) + 2}H1136"/> }
  <path class="steel" d="M878 83H1222M890 95H1210M1158 210V83L1166 26L1174 83V210"/>
  for x in 878..1200 by 24 { <path class="lattice" d="M{x} 83l12 12l12 -12"/> }
  for y in 96..2 by 28 { <path class="lattice" d="M1158 {y}l16 14l-16 14"/> }
  <rect class="dark" x="1196" y="94" width="24" height="20" rx="2"/>
}

pub view Island() {
  <g class="island">
    <path class="far-hill" d="M900 244Q1040 176 1160 206Q1300 120 1440 150Q1700 90 2100 244Z"/>
    <path class="hill" d="M1190 244Q1290 180 1370 178Q1560 140 1900 244Z"/>
    <path class="house" d="M1344 182L1349 116H1365L1370 182Z"/>
    <path
      class="funnel"
      d="M1347.7 132H1366.3L1367.3 146H1346.7ZM1345.7 160H1368.3L1369.2 172H1344.8ZM1346 104L1357 93L1368 104Z"
    />
    <rect class="lamp" x="1350" y="104" width="14" height="12"/>
    for (x, y) in [(1306, 194), (1400, 174), (1424, 178), (1480, 174)] key x {
      <path class="tree" d="M{x - 11} {y}l11 -32l11 32Z"/>
    }
  </g>
}

pub view Waves(y: Int, ...path) {
  <path d="M-1500 {y}q25 -9 50 0{"t50 0".repeat(90)}V300H-1500Z" .../>
}
