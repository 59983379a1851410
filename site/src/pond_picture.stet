// A pond from above, with two koi of its variety. It's only decoration.
import ../../share/varieties { Variety }

pub view PondPicture(variety: Variety) {
  <svg class="pond-picture" viewBox="0 0 100 100" aria-hidden="true">
    <circle class="water" cx="50" cy="50" r="50"/>
    <circle class="ripple" cx="50" cy="50" r="43"/>
    <circle class="ripple" cx="50" cy="50" r="9"/>
    <g transform="rotate({Int(variety) * 40 + 20} 50 50)">
      <Koi variety={variety}/>
      <g transform="rotate(180 50 50)"><Koi variety={variety}/></g>
    </g>
  </svg>
}

// It swims clockwise, along the top of the pond.
view Koi(variety: Variety) {
  <g fill={variety.skin}>
    <g opacity="0.7">
      <path d="M27 37C21 38 15 41 12 46C17 46 20 45 22 44C22 48 23 51 26 54C28 49 29 43 29 38Z"/>
      <path d="M63 22C62 16 57 12 52 12C52 16 55 20 58 22Z"/>
      <path d="M60 34C57 39 52 42 48 41C49 37 52 34 55 32Z"/>
    </g>
    <path d="M76 33C75 26 66 20 55 20C42 20 31 28 25 40C34 34 44 32 53 34C62 36 75 41 76 33Z"/>
  </g>
  <g fill={variety.patches}>
    <path d="M71 31C70 27 65 25 62 27C60 30 62 34 66 35C69 36 72 34 71 31Z"/>
    <path d="M57 22C53 20 46 21 43 24C43 28 46 31 51 31C56 32 59 26 57 22Z"/>
    <path d="M39 26C35 28 32 31 31 34C34 34 38 32 40 31C41 29 41 27 39 26Z"/>
  </g>
  <g fill={variety.spots}>
    <ellipse cx="58" cy="31" rx="2.6" ry="2"/>
    <ellipse cx="49" cy="24" rx="2.4" ry="1.6"/>
    <ellipse cx="41" cy="30" rx="2" ry="1.4"/>
  </g>
}
