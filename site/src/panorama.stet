// The picture of the town, with everything that it has built and been through.
import ./cave { Cave, Daylight, House, Villager }
import ./measures { Measure }
import ./town { Town }
import ./troubles { Trouble }
import ./works { Work }

// Households leave from the end of this list.
const plots = [
  (352, 410), (790, 410), (150, 305), (30, 410), (862, 305), (58, 305), (950, 410), (190, 410),
  (243, 305),
]

// `planned` works are only chalked in, and `fresh` ones fade in.
pub view Panorama(town: Town, planned: [Measure] = [], fresh: [Measure] = []) {
  live at_home = if town.has(:exodus) { 0 } else { town.households() }

  <svg
    class="panorama"
    viewBox="0 0 1440 480"
    role="group"
    aria-label={description(town)}
    data-weather={town.seasons.last()?.trouble.name}
  >
    <Cave/>
    if not town.has(:dome) { <Daylight/> }
    if town.fate() is none and town.seasons.last()?.trouble is some(:rains | :frost | :cough) {
      <g class="weather">
        for i in 0..14 {
          <path d="M{514 + i * 13} {i * 29 % 50} L{490 + i * 19} 380"/>
        }
      </g>
    }
    <g class="old-street">
      for i, (x, y) in plots key i {
        <House x={x} y={y} is_lit={i < @at_home}/>
        if i < @at_home { <Villager x={x - 9} y={y}/> }
      }
    </g>
    for i, season in town.seasons key i {
      if season.saved_by is none {
        <Scar trouble={season.trouble}/>
      } else {
        <Bunting position={i}/>
      }
    }
    for work in town.works {
      <g
        class="work"
        class.fresh={fresh.has(work)}
        data-work={work.name}
        role="img"
        aria-label={work.title}
        data-tip={work.title}
        tabindex="0"
      >
        <Work measure={work} households={town.households()}/>
      </g>
    }
    for work in planned {
      <g class="chalk" data-planned={work.name}>
        <Work measure={work} households={town.households()}/>
      </g>
    }
  </svg>
}

fn description(town: Town) -> Text {
  if town.works.is_empty() { return "A town in a lava tunnel, under a hole in the roof" }
  "The town, with its {town.works.map(work => work.title).join(", ")}"
}

// A trouble that struck leaves a mark for good.
view Scar(trouble: Trouble) {
  live caption = "Left by {trouble.title}"

  <g
    class="scar"
    data-scar={trouble.name}
    role="img"
    aria-label={@caption}
    data-tip={@caption}
    tabindex="0"
  >
    match trouble {
      :rains => <path d="M330 410 q90 22 190 0Z M670 410 q70 18 150 0Z" fill="#5f9fc9"/>
      :frost => <path
        d="M436 163 l6 34 l6 -35 l7 22 l6 -23 l7 44 l7 -48Z M742 163 l7 42 l6 -41 l6 24 l6 -23 l6 32 l6 -32Z"
        fill="#cfeeff"
      />
      :tremor => <path
        d="M300 168 l12 -26 l-14 -18 l18 -24 l-6 -20 M312 142 l26 -10 M880 173 l-10 -30 l16 -20 l-8 -26"
        fill="none"
        stroke="#b0604c"
        stroke-width="2.5"
      />
      :cough => <path
        d="M96 305 q26 -20 52 0Z M196 305 q22 -16 46 0Z M912 305 q34 -24 70 0Z"
        fill="#b09a78"
      />
      :gloom => <path
        d="M985 194 l6 58 M985 194 l34 50 M985 194 l-22 46 M974 217 q10 0 14 8 q6 -8 15 -5 M965 236 q18 -2 25 10 q8 -12 25 -8"
        fill="none"
        stroke="#b9b0c6"
      />
      :mice => for x in [380, 440, 600, 690] {
        <path d="M{x} 428 q8 -14 20 0Z m0 0 q-8 1 -12 -6" fill="#a3939b" stroke="#a3939b"/>
      }
    }
  </g>
}

// The town hangs out flags for each trouble that it was spared.
view Bunting(position: Int) {
  live anchor = [(215, 196), (790, 186), (110, 196), (318, 180), (895, 204), (8, 214)][position]

  <g class="bunting" transform="translate({@anchor.0} {@anchor.1})">
    <path d="M0 -16 V0 Q52 24 104 0 V-24" fill="none" stroke="#8d7b88"/>
    for i in 1..6 {
      <path d="M{i * 17 - 4} {i * (6 - i) * 4 / 3} h11 l-5 12Z" fill="hsl({i * 67} 65% 68%)"/>
    }
  </g>
}
