// Lays the foods on the crockery, to make a picture of each dish.
import ../rules/recipe { Picture }
import ./crockery { BakingDish, Bowl, Plate, Pot }
import ./foods {
  Butter, Chunks, Crust, Drumstick, FriedEgg, HalfEgg, HalfSandwich, Herbs, Mash, Noodles, Rounds,
  Sausage, Scatter, Slice, Toast,
}

const carrot = "#ec8630"
const ham = "#e9a09a"
const pea = "#6fa644"
const potato = "#efcd7f"
const tomato = "#d5452f"

pub view DishPicture(picture: Picture) {
  <svg
    class="dish-picture"
    data-picture={picture.name}
    viewBox="-50 -50 100 100"
    aria-hidden="true"
    stroke-linecap="round"
    stroke-linejoin="round"
  >
    match picture {
      :card => <RecipeCard/>
      :boiled_eggs => {
        <Plate/>
        <Toast transform="translate(-11 -6) rotate(-16)"/>
        <HalfEgg transform="translate(20 -4) rotate(15)"/>
        <HalfEgg transform="translate(7 20) rotate(65)"/>
      }
      :noodles => { <Plate/><Noodles/><Butter/><Herbs spread={20}/> }
      :salad => {
        <Bowl filling="#5c9440"/>
        <Rounds color="#9bc862" size={8.0} count={14} spread={26}/>
        <Chunks color={ham} size={7.0} count={5} spread={26} turn={70}/>
        <Rounds color={tomato} size={4.2} count={5} spread={24} turn={190}/>
        <Chunks color="#f8cd51" size={5.0} count={6} spread={22} turn={310}/>
      }
      :fried_egg => {
        <Plate/><Toast transform="rotate(10) scale(1.45)"/><FriedEgg/><Herbs spread={16}/>
      }
      :sandwich => {
        <Plate/>
        <HalfSandwich transform="translate(-6 -5)"/>
        <HalfSandwich transform="translate(6 6) rotate(186)"/>
      }
      :baked_potato => {
        <Plate/>
        <ellipse rx="31" ry="21" fill="#a96e37" stroke="#85511f" transform="rotate(-20)"/>
        <path d="M-26 0Q0-27 26 0Q0 27-26 0Z" fill="#fbefc6" transform="rotate(-20)"/>
        <Scatter count={16} spread={11}>
          <path d="M-3 0H3" stroke="#f3b431" stroke-width="1.8"/>
        </Scatter>
        <Herbs spread={12}/>
      }
      :hash => {
        <Plate/>
        <Chunks color="#a9503c" size={9.0} count={24} spread={25}/>
        <Chunks color={potato} size={7.0} count={20} spread={27} turn={80}/>
        <Herbs spread={24}/>
      }
      :salmon => {
        <Plate/>
        <Slice color="#f08a5d" edge="#f9c3a2" transform="translate(-13 -2) scale(1 1.35)"/>
        <Rounds color={potato} size={6.5} count={5} spread={12} transform="translate(17 7)"/>
        <path d="M4-27A10 10 0 0 0 22-18Z" fill="#fbec8e" stroke="#f0cb26" stroke-width="2"/>
        <Herbs spread={26}/>
      }
      :ham_and_mash => {
        <Plate/>
        <Slice color={ham} edge="#f8d8cf" transform="translate(-17 -4) scale(1.1)"/>
        <Mash transform="translate(14 -10)"/>
        <Rounds color={pea} size={2.6} count={20} spread={11} transform="translate(7 21)"/>
      }
      :red_soup => { <Bowl filling={tomato}/><Cream/><Herbs spread={20}/> }
      :green_soup => { <Bowl filling="#cdd58d"/><Cream/><Herbs spread={22}/> }
      :rice => {
        <Bowl filling="#ead9a6"/>
        <Scatter count={60} spread={28}><ellipse rx="3" ry="1.2" fill="#fffbea"/></Scatter>
        <Rounds color={pea} size={2.6} count={16} spread={26} turn={60}/>
      }
      :omelet => {
        <Plate/>
        <path
          d="M-32 11A32 30 0 0 1 32 11Q0 22-32 11Z"
          fill="#f7d04f"
          stroke="#dfa62e"
          stroke-width="1.5"
          transform="rotate(-20)"
        />
        <Herbs spread={14}/>
        <Rounds color={tomato} size={4.0} count={2} spread={6} transform="translate(11 25)"/>
      }
      :pancakes => {
        <Plate/>
        for shift in [4, 0, -3] {
          <circle cx={shift} cy={shift} r="26" fill="#d9994a" stroke="#f3d596" stroke-width="2.5"/>
        }
        <path d="M-16-6C-14-20 8-18 10-7S20 16 8 13-18 8-16-6Z" fill="#a85a1a"/>
        <Butter/>
        <Rounds color="#4a4f8f" size={3.2} count={5} spread={7} transform="translate(-15 21)"/>
      }
      :sausages => {
        <Plate/>
        <circle cx="-15" cy="2" r="17" fill="#d4622d"/>
        <Rounds color="#ee9b55" size={2.7} count={20} spread={14} transform="translate(-15 2)"/>
        <Sausage transform="translate(8 -2)"/>
        <Sausage transform="translate(21 1)"/>
      }
      :sausages_and_mash => {
        <Plate/>
        <ellipse cx="2" cy="3" rx="30" ry="26" fill="#b98450"/>
        <Mash transform="translate(-13 -3) scale(1.15)"/>
        <Sausage transform="translate(9 2) rotate(12)"/>
        <Sausage transform="translate(21 6) rotate(12)"/>
      }
      :drumsticks => {
        <Plate/>
        <Drumstick transform="translate(-17 -3) rotate(-8)"/>
        <Drumstick transform="translate(5 -10) rotate(22)"/>
        <path d="M20-1L29-9M16 10L30 3M7 20L22 16M-3 28L11 28" stroke={carrot} stroke-width="6"/>
      }
      :macaroni => {
        <Bowl filling="#eaae2f"/>
        <Scatter count={26} spread={26}>
          <path d="M-4-1Q0 5 4-1" fill="none" stroke="#fcdf85" stroke-width="3.6"/>
        </Scatter>
      }
      :casserole => {
        <Pot filling="#d9a951"/>
        <Rounds color={carrot} size={4.0} count={10} spread={29}/>
        <Slice color="#cd873f" edge="#9c5a22" transform="translate(-13 -5) scale(0.85)"/>
        <Slice color="#cd873f" edge="#9c5a22" transform="translate(13 6) rotate(170) scale(0.85)"/>
        <Herbs spread={28}/>
      }
      :stew => {
        <Pot filling="#8d4f26"/>
        <Chunks color="#5f3119" size={11.0} count={8} spread={27}/>
        <Chunks color={potato} size={8.5} count={6} spread={28} turn={110}/>
        <Rounds color={carrot} size={4.0} count={8} spread={28} turn={210}/>
        <Herbs spread={26}/>
      }
      :tart => {
        <Plate/>
        <Crust filling="#f8d977"/>
        <Rounds color={tomato} size={5.0} count={9} spread={23}/>
        <Herbs spread={25}/>
      }
      :quiche => {
        <Plate/>
        <Crust filling="#f7dc84"/>
        <Chunks color="#b8573c" size={4.0} count={14} spread={25}/>
        <path d="M0-29V29M-25-14L25 14M-25 14L25-14" stroke="#cf903f"/>
      }
      :chop => {
        <Plate/>
        <Slice color="#cf9150" edge="#8b5022" transform="translate(-10 0) scale(1.3)"/>
        for y in [-18, -4, 10] {
          <path
            d="M0 0Q6 15 17 5Z"
            fill="#f6dd9b"
            stroke="#c4492f"
            stroke-width="1.3"
            transform="translate(13 {y})"
          />
        }
      }
      :spaghetti => {
        <Plate/>
        <Noodles/>
        <Rounds color="#bd3d26" size={7.0} count={8} spread={10}/>
        <Chunks color="#733219" size={3.2} count={12} spread={13}/>
        <Herbs spread={14}/>
      }
      :lattice_pie => {
        <Plate/>
        <Crust filling="#b4652a"/>
        for turn in [30, 120] {
          <path
            d="M-20-22V22M-7-29V29M7-29V29M20-22V22"
            stroke="#ecbf76"
            stroke-width="6"
            transform="rotate({turn})"
          />
        }
      }
      :pot_pie => {
        <Pot filling="#e2ad5e"/>
        <Crust filling="#edc077"/>
        for turn in 0..360 by 72 {
          <path d="M0-6Q4-14 0-20Q-4-14 0-6Z" fill="#9b5a22" transform="rotate({turn})"/>
        }
      }
      :potato_pie => {
        <BakingDish filling="#f6dc9a"/>
        for y in -20..=20 by 8 {
          <path
            d="M-30 0q5-5 10 0t10 0t10 0t10 0t10 0t10 0"
            fill="none"
            stroke="#d6973f"
            stroke-width="2.2"
            transform="translate(0 {y})"
          />
        }
        <Herbs spread={24}/>
      }
      :roast_chicken => {
        <BakingDish filling="#c99552"/>
        for x in [-26, 26] {
          <Rounds color={potato} size={5.5} count={3} spread={7} transform="translate({x} -14)"/>
        }
        <ellipse cy="-3" rx="18" ry="23" fill="#cf8435" stroke="#96511c"/>
        <path d="M0-19V10" stroke="#e5a55c" stroke-width="2"/>
        <Drumstick transform="translate(-14 9) rotate(-28) scale(0.8)"/>
        <Drumstick transform="translate(14 9) rotate(28) scale(0.8)"/>
      }
      :pot_roast => {
        <Pot filling="#a4672f"/>
        <Rounds color={potato} size={5.5} count={12} spread={29}/>
        <Rounds color={carrot} size={4.0} count={12} spread={30} turn={70}/>
        for x in [9, 0, -9] {
          <Slice color="#8a5137" edge="#542a16" transform="translate({x} 0)"/>
        }
      }
    }
  </svg>
}

view Cream() {
  <path d="M0 0C5-4 9 4 2 8S-13 3-9-7 11-17 16-4" fill="none" stroke="#fff6e3" stroke-width="2.6"/>
}

view RecipeCard() {
  <Plate/>
  <g transform="rotate(-8)" fill="none">
    <rect x="-29" y="-20" width="58" height="40" rx="2" fill="#fdf3d2" stroke="#d6c18a"/>
    <path d="M-29-9H29" stroke="#d9776a"/>
    <path
      d="M-23-14q2-4 4 0t4 0t4 0t4 0t4 0t4 0M-23-1H20M-23 6H12M-23 13H17"
      stroke="#3f6794"
      stroke-width="1.3"
    />
  </g>
}
