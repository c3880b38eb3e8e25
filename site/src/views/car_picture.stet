// A car from the side. One that's off the road stands on blocks, with its hood up.
import ../rules/wishlist { Body, Paint }

pub view CarPicture(paint: Paint, body: Body, is_on_blocks: Bool = false) {
  <svg class="picture paint-{paint.name}" viewBox="0 0 160 64" aria-hidden="true">
    <ellipse cx="80" cy="61" rx="72" ry="2.5" opacity="0.22"/>
    <path class="hood" class.raised={is_on_blocks} d="M108 26 L146 28 Q151 29 152 33 L108 31 Z"/>
    match body {
      :sedan => <Sedan/>
      :convertible => <Convertible/>
      :pickup => <Pickup/>
    }
    <path d="M8 46 H154 V51 H8 Z" opacity="0.15"/>
    <path class="chrome" d="M3 47 H13 M147 47 H157" stroke-width="4.5"/>
    <ellipse cx="153" cy="35" rx="2.4" ry="3.6" fill="#fff6cf"/>
    for x in [38, 124] {
      <path d="M{x - 13} 51 a13 13 0 0 1 26 0 Z" fill="#2a2320"/>
      if is_on_blocks {
        <path
          class="blocks"
          d="M{x - 6} 49 h12 v6 h-12 Z M{x - 11} 55 h11 v6 h-11 Z M{x} 55 h11 v6 h-11 Z"
        />
      } else {
        <circle cx={x} cy="51" r="10.5" fill="#1d1a19"/>
        <circle cx={x} cy="51" r="7" fill="#fffaf0"/>
        <circle cx={x} cy="51" r="4" fill="#98a2a8"/>
      }
    }
  </svg>
}

view Sedan() {
  <path d="M36 28 Q44 10 58 8 L88 8 Q99 9 110 28 Z" fill="#fffaf0"/>
  <path class="glass" d="M45 26 Q50 14 59 12 H71 V26 Z M74 12 H87 Q95 13 102 26 H74 Z"/>
  <FinnedBody/>
}

view Convertible() {
  <path d="M46 28 L44 20 Q50 17 53 21 L55 28 Z M74 28 L72 19 Q78 16 81 20 L83 28 Z" fill="#fffaf0"/>
  <path class="glass" d="M97 27 L93 13 H97 L108 27 Z"/>
  <path class="chrome" d="M93 13 H97 L108 27" stroke-width="1.5"/>
  <FinnedBody/>
}

view FinnedBody() {
  <path class="painted" d="M4 20 L42 27 L108 26 L146 28 Q154 29 154 37 V51 H8 L9 32 Z"/>
  <path d="M9 29 L72 35 L9 38 Z" fill="#fffaf0"/>
  <path class="chrome" d="M66 35 H146" stroke-width="1.3"/>
  <path d="M4 22 L7 32 H4 Z" fill="#d3281c"/>
}

view Pickup() {
  <path
    d="M10 17 H66 V21 H10 Z M10 23 H66 V26 H10 Z M14 17 h3 v11 h-3 Z M59 17 h3 v11 h-3 Z"
    fill="#9a6535"
  />
  <path
    class="painted"
    d="M8 27 H69 V13 Q69 5 78 5 H94 Q102 6 108 25 L144 27 Q154 28 154 38 V51 H8 Z"
  />
  <path class="glass" d="M76 10 H93 Q98 11 102 24 H76 Z"/>
  <path d="M19 51 a19 19 0 0 1 38 0 Z M105 51 a19 19 0 0 1 38 0 Z" opacity="0.15"/>
  <path class="chrome" d="M77 30 H83" stroke-width="1.5"/>
}
