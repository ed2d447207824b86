// The club's grounds, which are behind every scene. The picture is 640 by 340.

pub view Grounds(is_evening: Bool) {
  <Sky is_evening={is_evening}/>
  <Village/>
  <path d="M-4 172v-36{"q11-13 22-3q12-9 22 3".repeat(15)}v36z" fill="#4d8250"/>
  <rect x="-4" y="170" width="648" height="174" fill="#bcd489"/>
  <path d="M36 216h568l90 128h-748z" fill="#dcc590"/>
  <path d="M42 223h556l84 121h-724z" fill="#84b862"/>
  for stripe in 0..5 {
    <path
      d="M{42 + stripe * 123} 224h62L{39 + stripe * 160} 344h-80z"
      fill="#92c46e"
      stroke="none"
    />
  }
}

view Sky(is_evening: Bool) {
  <g stroke="none">
    if is_evening {
      <rect class="evening" width="640" height="170" fill="#f7cf9f"/>
      <circle cx="470" cy="126" r="48" fill="#f9bd84"/>
      <circle cx="470" cy="126" r="30" fill="#f2915a"/>
    } else {
      <rect width="640" height="170" fill="#cfe7ee"/>
      <circle cx="446" cy="58" r="20" fill="#fbe38e"/>
    }
    <path d="M96 62q2-14 18-12q8-16 26-6q18-4 20 10q14 0 14 8z" fill="#fffaf0"/>
    <path d="M470 42q2-11 15-10q9-13 23-3q16-1 18 13z" fill="#fffaf0"/>
  </g>
}

view Village() {
  <g stroke="none" fill="#86ab7c">
    <circle cx="20" cy="122" r="38"/>
    <circle cx="70" cy="132" r="30"/>
    <circle cx="632" cy="122" r="34"/>
  </g>
  <path d="M566 140v-56h28v56z" fill="#d9d0bd"/>
  <path d="M563 84l17-50l17 50zM580 34v-12M575 27h10" fill="#8d93a0"/>
  <path d="M576 112v-10q4-7 8 0v10z" fill="#5d6270"/>
}

// The committee's answer to everything.
pub view Notice() {
  <path d="M-2 0v-20h4v20z" fill="#9a7448"/>
  <g transform="rotate(-5)">
    <rect x="-33" y="-48" width="70" height="31" fill="#fffaf0"/>
    <text x="2" y="-35" font-size="10" font-weight="bold">"IN HAND"</text>
    <text x="2" y="-23" font-size="9" font-style="italic">"The Committee"</text>
  </g>
}
