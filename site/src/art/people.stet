// The members and the Vicar. A head is drawn around the origin, and a figure stands on it.
import ../members { Member }

pub table Mood | mouth: Str        | brows: Str {
  waiting      | "M-5 13h10"       | "M-12-6h7M5-6h7"
  pleased      | "M-7 11q7 8 14 0" | "M-12-6q3-4 7-1M5-7q4-3 7 1"
  cross        | "M-6 16q6-7 12 0" | "M-12-8l8 4M4-4l8-4"
}

table skin(member: Member) -> Literal {
  :okafor => "#96603c"
  :nair   => "#c68f60"
  :blount => "#eea48c"
  else    => "#f6cfb0"
}

table jacket(member: Member) -> Literal {
  :pargeter => "#c3a6d8"
  :blount   => "#33497a"
  :thrupp   => "#2f8c8c"
  :okafor   => "#e9dcb8"
  :nair     => "#e0883a"
  :kevin    => "#d1493f"
}

pub view Portrait(member: Member, mood: Mood) {
  <svg class="portrait inked" viewBox="-40 -44 80 80" aria-hidden="true" data-mood={mood}>
    <path d="M-30 44q0-23 30-23t30 23z" fill={jacket(member)}/>
    <path d="M-9 22l9 14l9-14z" fill="#fff"/>
    <Head member={member} mood={mood}/>
  </svg>
}

pub view Figure(member: Member, mood: Mood, is_clapping: Bool = false) {
  <path d="M-12-34l1 32h9l2-22l2 22h9l1-32z" fill="#fffdf6"/>
  <path d="M-16 0q1-5 14-4v4zM16 0q-1-5-14-4v4z" fill="#7a5636"/>
  <path d="M-17-30q-5-38 17-38t17 38z" fill={jacket(member)}/>
  if is_clapping {
    <path d="M6-56l-14 5l-16-9l-4 7l20 11l17-6" fill={jacket(member)}/>
    <circle cx="-30" cy="-56" r="4.5" fill={skin(member)}/>
    <circle cx="-26" cy="-61" r="4.5" fill={skin(member)}/>
    <path d="M-39-57h-7M-37-65l-6-4M-30-69l-2-7"/>
  } else {
    <path d="M-14-60q-11 10-9 24h7zM14-60q11 10 9 24h-7z" fill={jacket(member)}/>
    <circle cx="-20" cy="-33" r="4" fill={skin(member)}/>
    <circle cx="20" cy="-33" r="4" fill={skin(member)}/>
  }
  <g transform="translate(0 -80) scale(.78)"><Head member={member} mood={mood}/></g>
}

pub view Vicar() {
  <path d="M-13 0q-2-48 13-48t13 48z" fill="#3b3a42"/>
  <path d="M-5-45h10v5h-10z" fill="#fff" stroke="none"/>
  <circle cy="-56" r="12" fill="#f6cfb0"/>
  <path d="M-18-63h36h-8q0-11-10-11t-10 11" fill="#ead9a2"/>
  <circle cx="-7" cy="-56" r="4.5" fill="#fff"/>
  <circle cx="3" cy="-56" r="4.5" fill="#fff"/>
  <path d="M-9-55h.1M1-55h.1" stroke-width="3"/>
  <path d="M0-34v12M-4-30h8" stroke="#e8c659"/>
}

// Whoever gets a bowl to the jack when it doesn't go by itself.
pub view Helper() {
  <path d="M-14-30l-2 30h13l3-20l3 20h13l-4-30z" fill="#5d6270"/>
  <path d="M-16-28q-2-32 18-32q10 0 14 10l18 14l-5 7l-15-9v10z" fill="#b98a55"/>
  <circle cx="34" cy="-30" r="4.5" fill="#f6cfb0"/>
  <circle cx="6" cy="-69" r="13" fill="#f6cfb0"/>
  <path d="M-8-72q0-14 15-13q10 1 12 8l8 4z" fill="#6f7580"/>
  <path d="M12-68h.1" stroke-width="3"/>
  <path d="M8-61h6"/>
}

view Head(member: Member, mood: Mood) {
  <circle r="22" fill={skin(member)}/>
  <path d="M-8 0h.1M8 0h.1" stroke-width="4"/>
  <path d="M0 1q4 6-1 6"/>
  <path d={mood.brows}/>
  <path d={mood.mouth}/>
  match member {
    :pargeter => <CurlsAndCloche/>
    :blount => <PanamaAndMoustache/>
    :thrupp => <FeatherAndPearls/>
    :okafor => <SpectaclesAndBowTie/>
    :nair => <BunAndPencil/>
    :kevin => <BobbleHat/>
  }
}

view CurlsAndCloche() {
  <path
    d="M-19-13q-12 2-7 10q-5 9 6 11q4-10 1-21M19-13q12 2 7 10q5 9-6 11q-4-10-1-21"
    fill="#f4f2f7"
  />
  <path d="M-27-11q27-5 54 0l-7-7q-1-17-20-17t-20 17z" fill="#9a76bb"/>
  <circle cx="12" cy="-22" r="6" fill="#fff"/>
  <circle cx="12" cy="-22" r="2" fill="#f0c23c"/>
  <circle cx="-8" cy="1" r="5.5" stroke-width="1"/>
  <circle cx="8" cy="1" r="5.5" stroke-width="1"/>
}

view PanamaAndMoustache() {
  <path d="M0 7q-9-3-13 2q-5 1-7-3q0 12 20 5q20 7 20-5q-2 4-7 3q-4-5-13-2" fill="#f4f2f7"/>
  <path d="M-18-16l3-19q15 5 30 0l3 19z" fill="#f3e5b5"/>
  <path d="M-18-16l1-7h34l1 7z" fill="#a5352c"/>
  <path d="M-31-17h62q-4 6-31 5q-27 1-31-5" fill="#f3e5b5"/>
}

view FeatherAndPearls() {
  <path d="M-20-12q-9 12-1 20zM20-14q9 12 1 20z" fill="#c9b48a"/>
  <path d="M8-24q4-16 21-12q-4 13-21 12" fill="#f08fa8"/>
  <path d="M-35-8q6-8 18-11q0-14 15-15t17 11q12-1 19 5q-30 4-69 10" fill="#2f8c8c"/>
  for pearl in 0..5 {
    <circle
      cx={pearl * 6 - 12}
      cy={28 - (pearl - 2) * (pearl - 2)}
      r="3"
      fill="#fff"
      stroke-width="1"
    />
  }
}

view SpectaclesAndBowTie() {
  <path d="M-22 3q-6-14 5-19q1 10-5 19M22 3q6-14-5-19q-1 10 5 19" fill="#d9d7d4"/>
  <path d="M-15-4h13v9h-13zM2-4h13v9h-13zM-2-1h4" stroke="#f0d27a"/>
  <path d="M0 26l-11-5v10l22-10v10z" fill="#a5352c"/>
}

view BunAndPencil() {
  <path d="M-17-36l35 9" stroke="#e2b52f" stroke-width="3"/>
  <circle cy="-28" r="9" fill="#3b3a42"/>
  <path d="M-22 5q-5-28 22-28t22 28q-3-17-22-21q-19 4-22 21" fill="#3b3a42"/>
  <path d="M-4-20q-11 3-15 12" stroke="#d9d7d4"/>
  <circle cx="-22" cy="10" r="3" fill="#f0c23c"/>
  <circle cx="22" cy="10" r="3" fill="#f0c23c"/>
}

view BobbleHat() {
  <path d="M-22-10v14l4-3v-11zM22-10v14l-4-3v-11z" fill="#c9793a"/>
  <circle cy="-34" r="6" fill="#fff"/>
  <path d="M-21-16q3-16 21-16t21 16z" fill="#d1493f"/>
  <rect x="-23" y="-18" width="46" height="8" rx="3" fill="#fff"/>
}
