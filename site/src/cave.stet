// The parts of the picture that no vote changes. It's 1440 by 480, with the street at y = 410.

// The tunnel's outline, which runs up through the hole in the roof and down into the chasm. Beyond
// that, it opens out again to leave room for the New Town.
const hollow =
  "M0 215 Q60 180 140 182 L250 166 L380 170 L470 160 L505 140 L494 118 L512 100 L500 78"
    + " H700 L690 104 L708 122 L698 142 L740 163 L860 170 L980 192 Q1060 208 1096 246"
    + " Q1140 200 1250 194 Q1380 192 1440 268 V410 H1092 L1080 440 L1074 480 H1038 L1030 446 L1018 410 H0Z"

pub view Cave() {
  <defs>
    <linearGradient id="sky" x2="0" y2="1">
      <stop class="zenith"/>
      <stop class="horizon" offset="1"/>
    </linearGradient>
    <radialGradient id="air" cx="0.42" cy="0.45" r="0.62">
      <stop stop-color="#6b5262"/>
      <stop offset="0.55" stop-color="#3d3047"/>
      <stop offset="1" stop-color="#211b30"/>
    </radialGradient>
    <linearGradient id="beam" x2="0" y2="1">
      <stop class="horizon"/>
      <stop class="horizon" offset="0.25" stop-opacity="0.45"/>
      <stop class="horizon" offset="1" stop-opacity="0.1"/>
    </linearGradient>
    <radialGradient id="glow">
      <stop stop-color="#ffc56b" stop-opacity="0.5"/>
      <stop offset="1" stop-color="#ffc56b" stop-opacity="0"/>
    </radialGradient>
  </defs>
  <rect width="1440" height="100" fill="url(#sky)"/>
  <circle cx="420" cy="30" r="15" fill="#fffbe8" opacity="0.9"/>
  <g fill="#54476b" opacity="0.4">
    <path d="M20 95 L150 26 l14 5 l16 -6 L330 95Z M760 90 Q860 46 950 72 T1200 56 T1440 60 V95Z"/>
    <path d="M160 20 q-8 -12 10 -13 q12 -9 26 -1 q18 0 12 8 q-30 -2 -48 6" fill="#fff"/>
  </g>
  <path d="M0 90 Q200 72 500 78 H700 Q950 70 1200 92 Q1320 100 1440 88 V480 H0Z" fill="#17121d"/>
  <g fill="none" stroke-linecap="round">
    <path
      d="M0 90 Q200 72 498 78 M702 78 Q950 70 1200 92 Q1320 100 1440 88"
      stroke="#6f7d4a"
      stroke-width="5"
    />
    <path
      d="M0 122 Q220 98 600 112 T1440 134 M0 452 Q300 438 600 456 T1440 450"
      stroke="#2a1c25"
      stroke-width="10"
    />
    <path d="M0 158 Q200 128 600 138 T1440 176" stroke="#231a27" stroke-width="6"/>
  </g>
  <path d={hollow} fill="url(#air)"/>
  <path
    d="M0 244 Q300 206 600 222 T1090 270 M0 346 Q400 330 700 338 T1440 352"
    fill="none"
    stroke="#fff"
    stroke-width="7"
    opacity="0.035"
  />
  for (x, y, length) in [
    (70, 188, 34), (128, 180, 22), (215, 168, 40), (300, 166, 24), (420, 162, 30), (790, 163, 26),
    (905, 175, 42), (965, 186, 24), (1045, 208, 44), (1160, 206, 26), (1372, 214, 30),
  ]
      key x {
    <path d="M{x - 9} {y - 4} L{x} {y + length} L{x + 9} {y - 4}Z" fill="#17121d"/>
  }
  <path d="M0 305 H425 l-18 13 l-120 7 L0 328Z M785 305 H985 l-30 16 l-140 -2Z" fill="#231b2c"/>
  <path
    d="M0 305 H425 M785 305 H985 M0 411 H1018 M1092 411 H1440"
    stroke="#6a5668"
    stroke-width="3"
  />
  <Ladder x={8}/>
  <Ladder x={930}/>
  <path d="M478 410 l26 -24 l30 -6 l22 -20 l44 -10 l40 12 l24 20 l32 6 l26 22Z" fill="#51465a"/>
  <path
    d="M530 398 l10 -15 l20 4 l4 15Z M584 374 l12 -17 l22 7 l-2 15Z M630 402 l8 -17 l24 3 l8 15Z M585 405 l8 -12 l14 12Z"
    fill="#786a7c"
  />
}

view Ladder(x: Int) {
  <g stroke="#7a5c47" fill="none">
    <path d="M{x} 300 V410 m10 0 V300" stroke-width="2"/>
    <path d="M{x + 5} 306 V410" stroke-width="10" stroke-dasharray="2 9"/>
  </g>
}

pub view Daylight() {
  <g class="daylight">
    <path
      d="M500 77 H700 L690 104 L708 122 L698 142 L790 410 H450 L505 140 L494 118 L512 100Z"
      fill="url(#beam)"
    />
    for i in 0..12 {
      <circle
        class="mote"
        cx={520 + i * 67 % 190}
        cy={150 + i * 41 % 190}
        r="1.4"
        style.animation-delay="{-i}s"
      />
    }
  </g>
}

pub view Lamp(x: Int, y: Int) {
  <circle class="shine" cx={x} cy={y} r="30" fill="url(#glow)"/>
  <circle cx={x} cy={y} r="3.5" fill="#ffe2a0"/>
}

pub view House(x: Int, y: Int, is_lit: Bool) {
  <g class="house" class.lit={is_lit} transform="translate({x} {y})">
    if is_lit {
      <circle class="shine" cx="24" cy="-26" r="52" fill="url(#glow)"/>
    }
    <path
      d="M0 0 V-42 H48 V0Z M34 -50 v-16 h7 v22Z"
      fill="hsl({x * 7 % 50} 22% {if is_lit { 55 } else { 27 }}%)"
    />
    <path
      d="M-5 -41 L24 -65 L53 -41Z"
      fill="hsl({330 + x * 11 % 60} 35% {if is_lit { 40 } else { 20 }}%)"
    />
    <path d="M7 0 v-18 a6 6 0 0 1 12 0 V0Z" fill="#2b1f29"/>
    <rect
      x="27"
      y="-32"
      width="14"
      height="14"
      rx="2"
      fill={if is_lit { "#ffdd8f" } else { "#17121d" }}
    />
    if not is_lit {
      <path d="M24 -34 l20 18 m0 -18 l-20 18 M4 -16 l18 6" stroke="#7a5c47" stroke-width="3"/>
    }
  </g>
}

pub view Villager(x: Int, y: Int = 410) {
  <path d="M{x - 5} {y} l2 -15 h6 l2 15Z" fill="hsl({x * 13 % 360} 38% 62%)"/>
  <circle cx={x} cy={y - 19} r="3.8" fill="#e6bd9a"/>
}
