import ./members { Member }

pub table Expression | mouth: Str           | brows: Str {
  calm               | "M35 53 q5 1.5 10 0" | "M29 35 h7 M44 35 h7"
  pleased            | "M33 51 q7 8 14 0"   | "M29 35 q4 -3 7 -1 M44 34 q3 -2 7 1"
  angry              | "M34 56 q6 -6 12 0"  | "M28 33 l9 5 M43 38 l9 -5"
}

table skin_of(member: Member) -> Literal {
  :agda or :hob          => "#e3ab86"
  :bram or :fitz         => "#f1cfb0"
  :cleo or :gwen         => "#c98f65"
  :dov or :esme or :ines => "#a86f4c"
}

pub view Portrait(member: Member, expression: Expression = :calm) {
  <svg class="portrait" viewBox="0 0 80 84" aria-hidden="true" data-expression={expression.name}>
    <path d="M9 84 q2 -22 31 -22 t31 22Z" fill="hsl({Int(member) * 83 + 20} 24% 42%)"/>
    <HairBehind member={member}/>
    <g fill={skin_of(member)}>
      <path d="M33 56 v8 l7 7 l7 -7 v-8Z"/>
      <rect x="18" y="38" width="44" height="9" rx="4.5"/>
      <ellipse cx="40" cy="41" rx="19" ry="21"/>
    </g>
    <Trimmings member={member}/>
    <g fill="none" stroke="#2b1a1e" stroke-linecap="round" stroke-width="2">
      <path d="M33 41 h0 M47 41 h0" stroke-width="4"/>
      <path d="M40 43 q3 4 -1 5" opacity="0.35"/>
      <path d={expression.brows}/>
      <path d={expression.mouth}/>
    </g>
  </svg>
}

view HairBehind(member: Member) {
  match member {
    :cleo => <circle cx="40" cy="13" r="9" fill="#c9c4d2"/>
    :esme => <ellipse cx="40" cy="40" rx="26" ry="19" fill="#54332a"/>
    :fitz => <path d="M19 30 q-7 24 -2 33 h46 q5 -9 -2 -33Z" fill="#7d5433"/>
    :gwen => <path
      d="M58 38 q8 18 1 38"
      fill="none"
      stroke="#c2542f"
      stroke-width="9"
      stroke-linecap="round"
      stroke-dasharray="1 7"
    />
    :ines => <path d="M15 44 q-2 -31 25 -31 t25 31 q2 24 -25 31 q-27 -7 -25 -31Z" fill="#4f9a94"/>
    :agda | :bram | :dov | :hob => {}
  }
}

view Trimmings(member: Member) {
  match member {
    :agda => {
      <path d="M20 32 q0 -17 20 -17 t20 17 l10 -4 l-3 12 l-8 -8 q-19 -6 -39 0Z" fill="#7f97c4"/>
      <path d="M26 65 h4 v11 h20 v-11 h4 v19 h-28Z" fill="#cdbfae"/>
    }
    :bram => {
      <path d="M14 29 v-4 h10 l2 -22 h28 l2 22 h10 v4Z" fill="#55486a"/>
      <path d="M24 19 h32 v5 h-32Z" fill="#f0c060"/>
      <path d="M21 36 q-5 20 8 22 q-3 -12 -4 -22Z M59 36 q5 20 -8 22 q3 -12 4 -22Z" fill="#f4f0ea"/>
    }
    :cleo => {
      <path d="M20 40 q-1 -23 20 -23 t20 23 q-5 -12 -20 -15 q-15 3 -20 15Z" fill="#c9c4d2"/>
      for x in [32, 48] {
        <circle cx={x} cy="42" r="6.5" fill="none" stroke="#ffe2a0" stroke-width="1.6"/>
      }
    }
    :dov => {
      <path d="M8 31 q4 -25 32 -25 t32 25 q-32 -5 -64 0Z" fill="#c5544a"/>
      <path
        d="M24 20 h0 M41 13 h0 M56 21 h0"
        stroke="#f9ecd6"
        stroke-width="7"
        stroke-linecap="round"
      />
    }
    :esme => <path
      d="M23 29 v-8 a9 9 0 0 1 6 -15 a14 11 0 0 1 22 0 a9 9 0 0 1 6 15 v8Z"
      fill="#f9f2e4"
    />
    :fitz => {
      <path d="M20 31 q-4 -18 20 -18 l2 -5 l3 5 q24 1 24 13 q-24 -1 -49 5Z" fill="#8d56a0"/>
      <path d="M26 61 q14 7 28 0 v23 h-8 v-13 q-12 2 -20 -3Z" fill="#e0b04e"/>
    }
    :gwen => {
      <path d="M15 31 l5 -5 q2 -15 20 -15 t20 15 l5 5Z" fill="#d98d3a"/>
      <circle cx="40" cy="20" r="6" fill="#fff6cf" stroke="#7a5236" stroke-width="2"/>
    }
    :hob => {
      <path d="M20 42 q7 9 20 6 q13 3 20 -6 q4 30 -20 32 q-24 -2 -20 -32Z" fill="#b9783f"/>
      <path d="M20 31 q-2 -16 20 -15 q18 0 20 9 l9 5Z" fill="#7c8565"/>
    }
    :ines => <path d="M19 40 q0 -23 21 -23 t21 23 q-5 -13 -21 -13 t-21 13Z" fill="#8fd0c4"/>
  }
}
