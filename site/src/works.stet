// A drawing of each measure, in its own place in the cave, so that all of them can stand together.
import ./cave { House, Lamp, Villager }
import ./measures { Measure }
import ./town { houses }

const timber = "#c29560"
const stone = "#b4bfd3"
const shadow = "#2b1f29"
const lamplight = "#ffdd8f"

pub view Work(measure: Measure, households: Int) {
  match measure {
    :nets => <Nets/>
    :scaffold => <Scaffold/>
    :ribs => <Ribs/>
    :dome => <Dome/>
    :beds => <Beds/>
    :mirrors => <Mirrors/>
    :orchard => <Orchard/>
    :gardens => <Gardens/>
    :survey => <Survey/>
    :bridge => <Bridge/>
    :tramway => <Tramway/>
    :exodus => <Exodus households={households}/>
    :cistern => <Cistern/>
    :baths => <Baths/>
    :bell => <Bell/>
    :clinic => <Clinic/>
    :tavern => <Tavern/>
    :owls => <Owls/>
  }
}

view Nets() {
  <g fill="none" stroke="#ecdcb6" stroke-width="1.6">
    for sag in [195, 230, 265] { <path d="M462 162 Q603 {sag} 744 164"/> }
    for i in 1..10 {
      <path d="M{462 + i * 28} {163 + i * (10 - i) * 16 / 25} V{163 + i * (10 - i) * 51 / 25}"/>
    }
  </g>
  <path d="M574 211 l4 -17 l18 -4 l9 22Z M618 212 l6 -12 l13 2 l2 8Z" fill="#51465a"/>
}

view Scaffold() {
  <g fill="none" stroke={timber} stroke-width="2.5" stroke-linejoin="round">
    for x in [472, 708] {
      <path d="M{x} 410 V160 m22 0 V410"/>
      for level in 0..7 {
        <path d="M{x} {405 - level * 34} h22 l-22 -34" stroke-width="1.5"/>
      }
    }
    <path d="M464 158 H738" stroke-width="5"/>
  </g>
  <Villager x={540} y={156}/>
}

view Ribs() {
  <g fill="none" stroke="#66738f" stroke-width="7">
    <path d="M494 82 Q510 20 600 18 Q690 20 706 82 M544 80 Q552 26 600 18 Q648 26 656 80 M600 18 V80"/>
    <path d="M484 81 H716" stroke-width="9"/>
  </g>
}

// The great lamp keeps any beds, trees and mirrors in use once the sky is gone.
view Dome() {
  <path d="M490 80 Q506 16 600 14 Q694 16 710 80Z" fill={stone}/>
  <path d="M504 58 H696 M528 38 H672" stroke="#8e9bb5" stroke-width="2"/>
  <Ribs/>
  <path d="M590 6 h20 l-4 20 h-12Z" fill="#f0c060"/>
  <path d="M600 84 V250" stroke={timber} stroke-width="2" stroke-dasharray="5 2"/>
  <circle class="shine" cx="600" cy="262" r="170" fill="url(#glow)"/>
  <path d="M588 248 h24 l6 26 h-36Z" fill={lamplight} stroke={timber} stroke-width="3"/>
}

view Beds() {
  for (half_width, y) in [(44, 354), (78, 373), (108, 392)] key y {
    <rect
      x={600 - half_width}
      y={y}
      width={half_width * 2}
      height="19"
      rx="3"
      fill="#6e4a33"
      stroke="#a08468"
      stroke-width="2"
    />
    for x in 610 - half_width..595 + half_width by 14 {
      <path
        d="M{x - 4} {y - 8} l4 8 l4 -9"
        fill="none"
        stroke="#a5dc74"
        stroke-width="3"
        stroke-linecap="round"
      />
    }
  }
}

view Mirrors() {
  <path
    class="shine"
    d="M402 262 L90 400 H300Z M806 262 L860 400 H1020Z M402 262 L600 236 L806 262 L600 270Z"
    fill="#fff3c4"
    opacity="0.14"
  />
  for (x, tilt) in [(402, 25), (806, -25)] key x {
    <path d="M{x - 10} 304 l10 -42 l10 42" fill="none" stroke={timber} stroke-width="3"/>
    <ellipse
      rx="10"
      ry="22"
      transform="translate({x} 262) rotate({tilt})"
      fill="#eefaff"
      stroke="#f0c060"
      stroke-width="3"
    />
  }
}

view Orchard() {
  <Tree x={540} y={378}/>
  <Tree x={662} y={380}/>
  <Tree x={600} y={354}/>
}

view Tree(x: Int, y: Int) {
  <g transform="translate({x} {y})">
    <path d="M0 0 V-30" stroke="#7a5236" stroke-width="6"/>
    <path d="M-16 -24 a14 14 0 0 1 -2 -26 a19 19 0 0 1 36 0 a14 14 0 0 1 -2 26Z" fill="#5da35a"/>
    <path
      d="M-13 -36 h0 M3 -52 h0 M13 -35 h0"
      stroke="#ff7d62"
      stroke-width="7"
      stroke-linecap="round"
    />
  </g>
}

view Gardens() {
  for i, x in [440, 462, 486, 510, 692, 716, 740, 764] key i {
    top = if x is 500..=700 { 84 } else { 160 }
    <g
      fill="none"
      stroke-linecap="round"
      transform="translate({x} {top}) scale(1 {1.0 + F64(i % 3) / 3.0})"
    >
      <path d="M0 0 q8 14 0 28 t0 28 t0 24" stroke="#74bd62" stroke-width="5"/>
      <path d="M4 14 h0 M-4 42 h0 M3 70 h0" stroke="#ffb3cf" stroke-width="7"/>
    </g>
  }
  for x in [330, 390, 455, 745, 880, 940] { <Tree x={x} y={78}/> }
  <path d="M796 77 l6 -44 h16 l6 44Z" fill="#f3e7cf"/>
  <path class="sails" d="M788 12 l44 44 m0 -44 l-44 44" stroke="#7a5236" stroke-width="6"/>
}

view Survey() {
  for x in [1008, 1102, 1206, 1306] {
    <path d="M{x} 410 V362" stroke={timber} stroke-width="2.5"/>
    <path d="M{x} 370 l-17 6 l17 6Z" fill="#f09a62"/>
    <Lamp x={x} y={360}/>
  }
}

view Bridge() {
  <g fill="none" stroke={timber} stroke-width="3">
    <path d="M1010 412 H1100" stroke-width="7"/>
    <path d="M1012 410 Q1055 340 1098 410 M1033 410 v-25 M1055 410 v-35 M1077 410 v-25 M1030 446 l25 -32 l25 28"/>
  </g>
}

view Tramway() {
  <path d="M730 421 H1440" stroke={timber} stroke-width="6" stroke-dasharray="5 9"/>
  <path d="M730 417 H1440" stroke={stone} stroke-width="2.5"/>
  <g class="tram">
    <path d="M968 394 v-20 h5 v11 h13 v9 M991 394 v-14 h14 v14" fill={timber}/>
    <path d="M962 393 h48 l-5 17 h-38Z" fill="#d9744a"/>
    <path d="M974 412 h0 M998 412 h0" stroke={stone} stroke-width="10" stroke-linecap="round"/>
  </g>
}

// Households build from the start of this list.
const new_plots: [(Int, Int); houses] = [
  (1214, 410), (1146, 305), (1258, 305), (1102, 410), (1326, 410), (1314, 305), (1158, 410),
  (1270, 410), (1202, 305),
]

view Exodus(households: Int) {
  <path d="M1134 305 H1374 l-26 15 l-184 3Z" fill="#231b2c"/>
  <path d="M1134 305 H1374" stroke="#6a5668" stroke-width="3"/>
  for (x, y) in new_plots[..households] key x {
    <House x={x} y={y} is_lit={true}/>
  }
  for x in [1022, 1043, 1066, 1087] { <Villager x={x}/> }
}

view Cistern() {
  <path d="M492 326 l-54 16 v20" fill="none" stroke={stone} stroke-width="5"/>
  <rect x="412" y="360" width="52" height="50" rx="5" fill="#587b9c"/>
  <path d="M412 378 h52 m0 18 h-52" stroke="#2f4863" stroke-width="3"/>
  <ellipse cx="438" cy="361" rx="26" ry="6" fill="#9fdcf2"/>
}

view Baths() {
  <path d="M96 410 v-38 h76 v38Z" fill="#cdbfae"/>
  <path d="M100 372 a34 28 0 0 1 68 0Z" fill="#4fa5a0"/>
  for x in [104, 127, 150] {
    <path d="M{x} 410 v-20 a7 7 0 0 1 14 0 v20Z" fill="#9fe6e0"/>
  }
  <path
    class="steam"
    d="M120 344 q-6 -7 0 -13 t0 -12 M148 344 q-6 -7 0 -13 t0 -12"
    fill="none"
    stroke="#fff"
    stroke-width="3"
    stroke-linecap="round"
  />
}

view Bell() {
  <path d="M744 410 V312 h32 V410Z" fill="#a3939b"/>
  <path d="M738 313 l22 -26 l22 26Z" fill="#a14f48"/>
  <path d="M749 348 v-20 a11 11 0 0 1 22 0 v20Z M754 410 v-20 h12 v20Z" fill={shadow}/>
  <path d="M751 342 q3 -3 3 -11 a6 6 0 0 1 12 0 q0 8 3 11Z" fill="#f0c060"/>
}

view Clinic() {
  <path d="M850 410 v-50 h72 v50Z" fill="#e6e0d4"/>
  <path d="M845 361 l12 -18 h58 l12 18Z" fill="#55877a"/>
  <path d="M886 365 v18 m-9 -9 h18" stroke="#3f9a6e" stroke-width="6"/>
  <path d="M857 380 h13 v14 h-13Z M902 380 h13 v14 h-13Z" fill="#f0c060"/>
  <path d="M879 410 v-21 h14 v21Z" fill={shadow}/>
}

view Tavern() {
  <path d="M256 410 v-54 h68 v54Z" fill="#e2c497" stroke="#6e4a33" stroke-width="3"/>
  <path d="M249 357 l41 -26 l41 26Z" fill="#a14f48"/>
  <path
    d="M256 382 h68 M290 356 v26 l-34 -26 M290 382 l34 -26 M324 362 h20"
    fill="none"
    stroke="#6e4a33"
    stroke-width="2.5"
  />
  <path d="M283 410 v-22 h14 v22Z" fill={shadow}/>
  <path d="M263 389 h13 v12 h-13Z M304 389 h13 v12 h-13Z M331 366 h11 v13 h-11Z" fill="#f0a840"/>
}

view Owls() {
  <path d="M342 304 V250 m-14 0 l14 18 l14 -18" fill="none" stroke={timber} stroke-width="4"/>
  <path d="M320 252 v-32 l22 -18 l22 18 v32Z" fill="#96694a"/>
  <circle cx="342" cy="233" r="14" fill={shadow}/>
  <path d="M333 246 v-23 l9 4 l9 -4 v23Z" fill="#f3e7cf"/>
  <path d="M338 233 h0 M346 233 h0" stroke={shadow} stroke-width="4.5" stroke-linecap="round"/>
}
