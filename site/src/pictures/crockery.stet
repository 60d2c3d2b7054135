// The plates and pots, seen from above. Each is centered on the origin, and about 100 units wide.

const china = "#fffdf7"
const china_blue = "#3f6794"

pub view Plate() {
  <circle r="48" fill={china} stroke="#d8cfbd" stroke-width="0.8"/>
  <circle r="45" fill="none" stroke={china_blue} stroke-width="1.6"/>
  <circle r="41.6" fill="none" stroke={china_blue} stroke-width="1.3" stroke-dasharray="0 4.356"/>
  <circle r="37" fill="#f7f2e6"/>
}

pub view Bowl(filling: Literal) {
  <Plate/>
  <circle cx="1" cy="2" r="37" fill="#0002"/>
  <circle r="37" fill={china} stroke={china_blue} stroke-width="1.6"/>
  <circle r="31" fill={filling} stroke="#0001" stroke-width="3"/>
}

pub view Pot(filling: Literal) {
  <rect
    x="-47"
    y="-11"
    width="94"
    height="22"
    rx="6"
    fill="none"
    stroke="#33557c"
    stroke-width="4"
  />
  <circle r="41" fill={china_blue}/>
  <circle r="37.5" fill="#f3ead6"/>
  <circle r="34" fill={filling}/>
}

pub view BakingDish(filling: Literal) {
  <rect x="-49" y="-13" width="98" height="26" rx="7" fill="#33557c"/>
  <rect x="-43" y="-35" width="86" height="70" rx="16" fill={china_blue}/>
  <rect x="-40" y="-32" width="80" height="64" rx="13" fill={china}/>
  <rect
    x="-36"
    y="-28"
    width="72"
    height="56"
    rx="10"
    fill={filling}
    stroke="#8a4c22"
    stroke-width="2"
  />
}
