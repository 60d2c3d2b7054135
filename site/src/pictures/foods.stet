// The foods that the pictures are made from. Each is centered on the origin, and is put in its
// place by a `transform`.

// Turning by this many degrees each time spreads things evenly, as it does a sunflower's seeds.
const golden_angle = 137.5

// Draws its children `count` times over a disc. Two scatters with different turns interleave.
pub view Scatter(count: Int, spread: Int, turn: Int = 0, children: view(), ...g) {
  <g ...>
    for i in 0..count {
      distance = F64(spread) * ((F64(i) + 0.5) / F64(count)).sqrt()
      <g transform="rotate({F64(turn) + F64(i) * golden_angle}) translate({distance}) rotate({i * 50})">
        children()
      </g>
    }
  </g>
}

pub view Rounds(color: Literal, size: F64, count: Int, spread: Int, turn: Int = 0, ...g) {
  <g ...>
    <Scatter count={count} spread={spread} turn={turn}>
      <circle r={size} fill={color} stroke="#0002" stroke-width="0.6"/>
      <circle cx={size / 3.0} r={size / 3.5} fill="#fff4"/>
    </Scatter>
  </g>
}

pub view Chunks(color: Literal, size: F64, count: Int, spread: Int, turn: Int = 0, ...g) {
  <g ...>
    <Scatter count={count} spread={spread} turn={turn}>
      <rect
        x={-size / 2.0}
        y={-size / 2.0}
        width={size}
        height={size}
        rx={size / 4.0}
        fill={color}
        stroke="#0002"
        stroke-width="0.6"
      />
    </Scatter>
  </g>
}

pub view Herbs(spread: Int) {
  <Scatter count={9} spread={spread} turn={40}><ellipse rx="1.6" ry="0.8" fill="#467a35"/></Scatter>
}

pub view Butter() {
  <rect
    x="-4"
    y="-4"
    width="8"
    height="8"
    rx="1.5"
    fill="#fbd85d"
    stroke="#fce9a0"
    transform="rotate(18)"
  />
}

pub view Toast(...g) {
  <g ...>
    <path
      d="M-15 17V-6C-22-12-16-19 0-19S22-12 15-6V17Z"
      fill="#edc27c"
      stroke="#b47432"
      stroke-width="2.5"
    />
    <ellipse rx="9" ry="10" fill="#e0a95a"/>
  </g>
}

pub view HalfEgg(...g) {
  <g ...>
    <ellipse rx="9" ry="11.5" fill="#fff" stroke="#ddd3bf" stroke-width="0.8"/>
    <circle cy="1.5" r="5.3" fill="#f6b92b"/>
  </g>
}

pub view FriedEgg() {
  <path d="M-17-4C-18-16-5-19 4-16S20-9 17 3 8 19-3 16-16 8-17-4Z" fill="#fff" stroke="#ecdcb8"/>
  <circle r="7" fill="#f6ac1e"/>
  <circle cx="-2" cy="-2.5" r="1.8" fill="#fff8"/>
}

pub view HalfSandwich(...g) {
  <g ...>
    <path d="M21-16L-16 21" stroke="#f8c32f" stroke-width="6"/>
    <path d="M-18-18H19L-18 19Z" fill="#e2a856" stroke="#ad6b2c" stroke-width="2.5"/>
    <path d="M-13-4L-4-13M-13 5L5-13" stroke="#bd7b33" stroke-width="2"/>
  </g>
}

pub view Noodles() {
  <circle r="26" fill="#e0b75c"/>
  <Scatter count={30} spread={22}>
    <path d="M-11-3Q0 11 11-3" fill="none" stroke="#cfa144" stroke-width="3.2"/>
    <path d="M-11-3Q0 11 11-3" fill="none" stroke="#f7dc8f" stroke-width="2.2"/>
  </Scatter>
}

pub view Mash(...g) {
  <g ...>
    <path
      d="M-17 0C-20-11-9-19-1-16 9-20 19-10 16-1 20 9 9 19 0 16-10 19-20 10-17 0Z"
      fill="#f9e9b6"
      stroke="#e2c982"
    />
    <path
      d="M-11 3C-12-10 5-14 10-5M10 4C6 12-3 12-6 9"
      fill="none"
      stroke="#e8d08c"
      stroke-width="1.5"
    />
    <Butter/>
  </g>
}

pub view Sausage(...g) {
  <g fill="none" ...>
    <path d="M0-18Q7 0 0 18" stroke="#8c4a26" stroke-width="10"/>
    <path d="M-1-14Q3-3 1 7" stroke="#bb7647" stroke-width="2"/>
  </g>
}

pub view Drumstick(...g) {
  <g ...>
    <path d="M0 8V21M-2 22H2" stroke="#e6d3ac" stroke-width="4.5"/>
    <path d="M0-20C15-20 11 0 3 12H-3C-11 0-15-20 0-20Z" fill="#c4772f" stroke="#96511c"/>
    <path d="M-5-7Q-6-14-1-15" fill="none" stroke="#e5a55c" stroke-width="2"/>
  </g>
}

pub view Slice(color: Literal, edge: Literal, ...g) {
  <g ...>
    <path
      d="M-12-14C-4-23 13-19 14-4S7 21-4 19-19-4-12-14Z"
      fill={color}
      stroke={edge}
      stroke-width="2"
    />
    <path d="M-7-7L5-11M-8 1L8-4M-6 9L7 4" stroke={edge} stroke-width="1.2"/>
  </g>
}

// A pie shell with a crimped edge.
pub view Crust(filling: Literal) {
  <circle r="34" fill="none" stroke="#cf903f" stroke-width="8" stroke-dasharray="0 7.12"/>
  <circle r="32" fill={filling} stroke="#e2ad5e" stroke-width="6"/>
}
