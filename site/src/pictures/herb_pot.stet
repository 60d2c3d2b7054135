// A pot of herbs, which grows as a skill takes hold.
import ../rules/progress { Stage }

// The distance up the stem from one pair of leaves to the next.
const leaf_gap = 15

table pairs_of_leaves(stage: Stage) -> Int {
  :untried or :tried => 0
  :shown             => 1
  :taking_hold       => 3
  :dependable        => 4
}

pub view HerbPot(stage: Stage) {
  pairs = pairs_of_leaves(stage)

  <svg
    class="herb-pot"
    data-stage={stage.name}
    viewBox="-42 -86 84 120"
    aria-hidden="true"
    stroke-linecap="round"
  >
    if stage == :dependable {
      <Sprig pairs={3} color="#4c8538" transform="translate(-6 0) rotate(-26) scale(0.85)"/>
      <Sprig pairs={3} color="#4c8538" transform="translate(6 0) rotate(26) scale(0.85)"/>
    }
    if pairs > 0 { <Sprig pairs={pairs} color="#74ad4b"/> }
    if stage == :dependable { <Blossom transform="translate(0 {-pairs * leaf_gap - 14})"/> }
    if stage == :tried {
      <ellipse cy="-5" rx="5" ry="3.5" fill="#d9b878" stroke="#8c6a35"/>
    }
    <ellipse rx="19" ry="3.5" fill="#5b4030"/>
    <path d="M-20 8H20L15 34H-15Z" fill="#c46f47"/>
    <path d="M-20 8H20L19.3 12H-19.3Z" fill="#a85a37"/>
    <rect x="-23" width="46" height="9" rx="2" fill="#d58258"/>
  </svg>
}

view Sprig(pairs: Int, color: Literal, ...g) {
  <g fill={color} stroke="#3d6b2c" stroke-width="0.6" ...>
    <path d="M0 0V{-pairs * leaf_gap - 2}" stroke-width="2"/>
    for pair in 1..=pairs {
      for side in [-1, 1] {
        <path
          d="M0 0C2-11 11-14 19-12C18-3 10 3 0 0L12-8"
          transform="translate(0 {-pair * leaf_gap}) scale({side} 1)"
        />
      }
    }
  </g>
}

view Blossom(...g) {
  <g ...>
    <path d="M0 0V14" stroke="#3d6b2c" stroke-width="2"/>
    for turn in 0..360 by 72 {
      <circle cy="-5.5" r="4.3" fill="#b58ad0" transform="rotate({turn})"/>
    }
    <circle r="3" fill="#fbd85d"/>
  </g>
}
