// The people in a party.
import ./harbor { Party }

// A party in line, which parts at the cut if there is one.
pub view Line(party: Party, cut_at: Int?, is_boarding: Bool = false) {
  <svg class="line" class.boarding={is_boarding} aria-hidden="true">
    for place in 0..party.size { <Tourist party={party} place={place} cut_at={cut_at}/> }
  </svg>
}

view Tourist(party: Party, place: Int, cut_at: Int?) {
  // This scatters the clothes and faces, in a way that stays put for each party.
  live variety = (place * place * 7 + place * 3 + party.id * 11) % 31

  <svg x="{(F64(place) + 0.5) * 100.0 / F64(party.size)}%" y="100%">
    <g
      class="tourist coat-{@variety % 5} skin-{@variety % 3}"
      class.behind={place % 2 == 0}
      class.left={cut_at is some(people) and place < people}
      class.right={cut_at is some(people) and place >= people}
    >
      <path class="legs" d="M -3 -1 v -9 M 3 -1 v -9"/>
      <path class="coat" d="M -8 -8 v -9 a 8 8 0 0 1 16 0 v 9 z"/>
      <circle class="face" cy="-30" r="6"/>
      if @variety % 4 == 0 {
        <path class="hat" d="M -10 -32 l 4 -2 q 6 -10 12 0 l 4 2 z"/>
      } else {
        <path class="hair" d="M -6.4 -30 a 6.4 6.6 0 0 1 12.8 0 q -5 -5 -12.8 0"/>
      }
    </g>
  </svg>
}
