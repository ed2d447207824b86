// What the bowl runs into in a later season. Each stands on the origin, and is at most 160 wide and
// 130 high.
import ../yarns/yarn { Obstacle }

const iron: Literal = "#5d6270"
const steel: Literal = "#cfd4da"
const wood: Literal = "#b98a55"
const mahogany: Literal = "#7b4b32"
const brass: Literal = "#e8c659"
const red: Literal = "#d1493f"
const blue: Literal = "#4d7fb8"
const water: Literal = "#8ccbe0"
const cream: Literal = "#fffaf0"

pub view Obstruction(obstacle: Obstacle) {
  match obstacle {
    :mangle => <Mangle/>
    :cannon => <Cannon/>
    :armour => <Armour/>
    :tuba => <Tuba/>
    :telescope => <Telescope/>
    :trampoline => <Trampoline/>
    :piano => <Piano/>
    :bathtub => <Bathtub/>
    :fountain => <Fountain/>
    :pillar_box => <PillarBox/>
    :volcano => <Volcano/>
    :pram => <Pram/>
    :vacuum => <Vacuum/>
    :roller => <Roller/>
    :clock => <GrandfatherClock/>
    :deed_box => <DeedBox/>
    :rocket => <Rocket/>
    :marrow => <Marrow/>
    :scarecrow => <Scarecrow/>
    :maypole => <Maypole/>
    :wardrobe => <Wardrobe/>
    :seesaw => <Seesaw/>
    :magnet => <Magnet/>
    :snowman => <Snowman/>
  }
}

view Wheel(x: Int, y: Int, radius: Int, fill: Literal) {
  <g transform="translate({x} {y})">
    <circle r={radius} fill={fill}/>
    for turn in [0, 60, 120] { <path d="M{-radius} 0H{radius}" transform="rotate({turn})"/> }
    <circle r="4" fill={iron}/>
  </g>
}

view Mangle() {
  <path d="M-54 0l8-50v-54q46-22 92 0v54l8 50h-11l-8-48h-70l-8 48z" fill="#3f6f56"/>
  <rect x="-38" y="-96" width="76" height="19" rx="6" fill="#ecc78c"/>
  <rect x="-38" y="-76" width="76" height="19" rx="6" fill="#ecc78c"/>
  <path d="M-24-77h46q-6 24 4 52q-14 8-26 0t-22 2q6-28-2-54" fill="#fff"/>
  <path d="M0-115v-11M-12-126h24" stroke-width="4"/>
  <Wheel x={58} y={-76} radius={20} fill={steel}/>
  <path d="M70-90l10-4" stroke-width="6"/>
}

view Cannon() {
  <path d="M-74 0l64-48l22 14l-66 34z" fill={wood}/>
  <g transform="rotate(-32 0 -48)">
    <circle cx="-54" cy="-52" r="7" fill={iron}/>
    <path d="M-36-70l96 6v24l-96 6q-14-4-14-18t14-18" fill={iron}/>
    <path d="M58-68h9v32h-9zM-22-70h7v36h-7z" fill={brass}/>
  </g>
  <Wheel x={0} y={-28} radius={28} fill="#ecc78c"/>
  <path d="M62-102l6-20M72-96l12-14M46-108v-16" stroke="#f0952e" stroke-width="4"/>
}

view Armour() {
  <path d="M38 0v-128" stroke-width="3"/>
  <path d="M38-120q18-8 22-4q6 14 0 26q-6 2-22-8z" fill={steel}/>
  <path d="M-26 0l10-8v-42h32v42l10 8h-22l-4-38l-4 38z" fill={steel}/>
  <path d="M-20-88q-16 14-14 38h10l6-20M20-88l20 18l-5 8l-17-10" fill={steel}/>
  <path d="M-21-90h42q2 24-6 32l6 12h-42l6-12q-8-8-6-32M-15-58h30M0-90v32" fill={steel}/>
  <path d="M-2-118q-6-16-26-8q6 12 26 8" fill={red}/>
  <path d="M-13-90v-18q2-12 13-12t13 12v18z" fill={steel}/>
  <path d="M-8-106h16M-16-26h10M6-26h10" stroke-width="3.5"/>
}

view Tuba() {
  <path
    d="M-4-96v70q0 26-26 26t-26-26v-36q0-14 14-14h10v10h-8q-5 0-5 6v34q0 14 15 14z"
    fill={brass}
  />
  <path d="M-30 0q56 4 58-36q0-52 28-76h-88q28 24 28 76q0 22-26 24" fill={brass}/>
  <ellipse cx="12" cy="-112" rx="44" ry="11" fill="#a8832a"/>
  <path d="M-36-30v-34M-26-30v-34M-16-30v-34" stroke="#a8832a" stroke-width="6"/>
  <path d="M-56-58l-16-12M68-76v-24l10 6M62-40v-22l10 6" stroke-width="2.5"/>
  <path d="M64-76h.1M58-40h.1" stroke-width="10"/>
}

view Telescope() {
  <path d="M0-62l-34 62M0-62l34 62M0-62v62" stroke={mahogany} stroke-width="5"/>
  <g transform="rotate(-30 0 -72)">
    <path d="M-74-77h30v10h-30z" fill={brass}/>
    <path d="M-46-82h44v20h-44z" fill={cream}/>
    <path d="M-6-87h68v30h-68z" fill={blue}/>
    <ellipse cx="62" cy="-72" rx="7" ry="18" fill="#dff0f4"/>
  </g>
  <circle cy="-60" r="7" fill={brass}/>
}

view Trampoline() {
  <path d="M-62-36v32h22v-26M62-36v32h-22v-26M-14-24v24h28v-24" stroke={iron} stroke-width="4"/>
  <ellipse cy="-40" rx="76" ry="20" fill={blue}/>
  <ellipse cy="-40" rx="58" ry="13" fill="#3b3a42"/>
  <path d="M-30-62l-10-18M30-62l10-18M0-66v-16"/>
  <text y="-92" font-size="17" font-style="italic" font-weight="bold">"boing"</text>
}

view Piano() {
  <path d="M-62-4v-92h124v92zM-64-98l122-20l2 7l-122 19z" fill={mahogany}/>
  <path d="M-48-86h96v24h-96zM-48-36h96v24h-96z" fill={wood}/>
  <path d="M-12-88h26v28h-26zM-66-56h132v14h-132z" fill={cream}/>
  <path d="M-58-52h120" stroke-width="8" stroke-dasharray="4 7" stroke-linecap="butt"/>
  <path d="M-7-80h16M-7-74h16M-7-68h16"/>
  <path d="M-54 0h.1M54 0h.1M-8-4h.1M8-4h.1" stroke={brass} stroke-width="9"/>
}

view Bathtub() {
  <path d="M58-58v-34q0-12-12-12t-12 12" stroke={brass} stroke-width="6"/>
  <path d="M-46-16l-8 16h12l8-12M46-16l8 16h-12l-8-12" fill={brass}/>
  for (x, y, radius) in [
    (-44, -62, 14), (-20, -68, 18), (6, -62, 14), (-34, -100, 7), (-6, -110, 9),
  ]
      key x {
    <circle cx={x} cy={y} r={radius} fill="#dff0f4"/>
  }
  <path d="M-68-54h136q-4 44-38 44h-60q-34 0-38-44" fill="#fff"/>
  <rect x="-74" y="-60" width="148" height="9" rx="4" fill="#fff"/>
  <path d="M34-86v24" stroke={water} stroke-width="5"/>
}

view Fountain() {
  <path
    d="M0-84q-22-84-52 56M0-84q22-84 52 56M0-84v-42"
    stroke="#4da3d1"
    stroke-width="3.5"
    stroke-dasharray="9 7"
  />
  <path d="M-70-24v16q70 18 140 0v-16z" fill="#d9d0bd"/>
  <ellipse cy="-24" rx="70" ry="11" fill={water}/>
  <path d="M-12-22l6-32q-24-2-28-16h68q-4 14-28 16l6 32zM-5-70v-16h10v16z" fill="#d9d0bd"/>
}

view PillarBox() {
  <path d="M-30 0v-14h60v14z" fill="#3b3a42"/>
  <path d="M-27-14v-84h54v84zM-33-98v-7q33-26 66 0v7z" fill="#cf3b32"/>
  <path d="M-16-84h32" stroke-width="7"/>
  <path d="M-12-70h24v20h-24z" fill={cream}/>
  <text y="-30" font-size="12" font-weight="bold" style.fill="#fff">"POST"</text>
  for (x, y, turn) in [(-58, -84, -20), (58, -104, 25), (56, -56, -10)] key x {
    <path
      d="M-13-8h26v16h-26zl13 9l13-9"
      transform="translate({x} {y}) rotate({turn})"
      fill="#fff"
    />
  }
}

view Volcano() {
  <path d="M-12-80l-24-34l22 12l4-24l12 20l14-22l2 26l22-10l-28 32z" fill="#f0952e"/>
  <path d="M-78 0q44-28 60-80h36q16 52 60 80q-78 10-156 0" fill="#85603d"/>
  <path d="M-18-80h36l10 26q-8 6-12-6q-2 32-12 28t-6-24q-10 22-24 6z" fill={red}/>
  <path d="M-50-96h.1M52-86h.1M-36-126h.1M44-124h.1" stroke={red} stroke-width="7"/>
}

view Pram() {
  <path d="M-44-66l-22-28h-10M-26-18l44-22M28-18l-44-22" stroke-width="3.5"/>
  <path d="M-36-70q10-16 34-8l8 8z" fill="#f7bfd0"/>
  <path d="M-48-70h100q-2 36-30 36h-40q-28 0-30-36" fill="#33497a"/>
  <path d="M6-70v-46q44 2 46 46zl22-40M6-70l39-22" fill={blue}/>
  <Wheel x={-28} y={-17} radius={17} fill={cream}/>
  <Wheel x={30} y={-17} radius={17} fill={cream}/>
}

view Vacuum() {
  <path d="M-4-28q-30-4-22-44t-18-34t-14 40v56" stroke={iron} stroke-width="9"/>
  <path d="M-78 0l14-14h12l14 14z" fill={steel}/>
  <path d="M52-42q-18-44 4-54q24 2 22 26q-4 18-16 30" fill="#d9cf9a"/>
  <rect x="-8" y="-48" width="82" height="40" rx="19" fill="#c3a6d8"/>
  <path d="M14-48q16-20 32 0M12-34h40M12-26h40"/>
  <path d="M10-6h.1M56-6h.1" stroke-width="14"/>
}

view Roller() {
  <path d="M-30-84h56a42 42 0 0 1 0 84h-56z" fill={iron}/>
  <Wheel x={-30} y={-42} radius={42} fill="#8d93a0"/>
  <path d="M-30-42l86-74M46-126l22 18" stroke="#3f6f56" stroke-width="7"/>
  <text x="38" y="-30" font-size="12" font-weight="bold" style.fill="#fff">"2 TONS"</text>
}

view GrandfatherClock() {
  <g transform="rotate(5)">
    <path d="M-26 0v-20h7v-60h-7v-38q26-22 52 0v38h-7v60h7v20z" fill={mahogany}/>
    <circle cy="-101" r="17" fill={cream}/>
    <path d="M0-113v12l8 5"/>
    <path d="M-12-74h24v50h-24z" fill="#4a3835"/>
    <path d="M-12-74l-24 6v52l24-8z" fill={wood}/>
    <path d="M0-74l26 34" stroke={brass} stroke-width="3"/>
    <circle cx="29" cy="-36" r="9" fill={brass}/>
  </g>
}

view DeedBox() {
  <path d="M-52-50l12-44h100l-8 44z" fill={iron}/>
  for (x, y, turn) in [(-22, -62, -14), (18, -66, 12), (-54, -108, -35), (8, -112, 20)] key x {
    <g transform="translate({x} {y}) rotate({turn})">
      <path d="M-13-17h26v34h-26zM-7-9h14M-7-3h14" fill={cream}/>
      <circle cy="8" r="4" fill={red}/>
    </g>
  }
  <path d="M-54 0v-50h108v50z" fill="#3b3a42"/>
  <text y="-19" font-size="16" font-weight="bold" letter-spacing="2" style.fill={brass}>
    "DEEDS"
  </text>
}

view Rocket() {
  <g transform="rotate(12)">
    <path d="M-12-26q-10 16-6 26l10-8l8 12l8-12l10 8q4-10-6-26z" fill="#f0952e"/>
    <path d="M-16-58q-22 12-20 42l22-10h28l22 10q2-30-20-42z" fill={red}/>
    <path d="M-14-26q-12-44 0-78h28q12 34 0 78z" fill={cream}/>
    <path d="M-14-104q4-16 14-26q10 10 14 26z" fill={red}/>
    <circle cy="-76" r="9" fill={water}/>
  </g>
}

view Marrow() {
  <path d="M66-46q14-6 10-22l-8 2q0 10-8 10" fill={wood}/>
  <path d="M-76-30q0-38 62-42q84-8 84 32t-76 40q-70 2-70-30" fill="#3f7a3c"/>
  <path
    d="M-66-42q56-26 124-10M-68-26q60-12 128-12M-56-12q56 4 110-12"
    stroke="#d5e39a"
    stroke-width="4"
  />
  <path d="M12-44l-8 30l9-5l5 8l2-30l8 26l4-9l9 3l-14-26z" fill={red}/>
  <circle cx="20" cy="-50" r="14" fill={red}/>
  <text x="20" y="-46" font-size="11" font-weight="bold" style.fill="#fff">"1st"</text>
}

view Scarecrow() {
  <path d="M0 0v-40" stroke={mahogany} stroke-width="6"/>
  <path
    d="M-58-82l-12-6M-58-78h-14M-58-74l-12 6M58-90l12-8M58-86l14-2M58-82l12 4"
    stroke={brass}
    stroke-width="3"
  />
  <path d="M-18-50l-6 34h16l8-24l8 24h16l-6-34z" fill={blue}/>
  <path d="M-58-86l116-8v16l-38 4l2 28h-44l2-26l-38 2zM0-88v42" fill={wood}/>
  <path d="M6-66h10v10h-10z" fill={red}/>
  <circle cy="-104" r="17" fill="#ecc78c"/>
  <path d="M-10-110l6 6m0-6l-6 6M4-110l6 6m0-6l-6 6M-8-96q8 5 16 0M-8-120l-5-8M0-121v-9M8-120l5-8"/>
}

view Maypole() {
  for (x, colour) in [(-72, red), (-40, brass), (-16, blue), (20, red), (46, cream), (74, blue)]
      key x {
    <path d="M0-116Q{x / 4} -50 {x} -8" stroke={colour} stroke-width="4"/>
  }
  <path d="M-4 0v-122h8v122z" fill={cream}/>
  <ellipse cy="-114" rx="19" ry="6" fill="#5da03f"/>
  <path d="M-13-113h.1M0-110h.1M13-113h.1M0-125h.1" stroke="#f2679a" stroke-width="8"/>
}

view Wardrobe() {
  <path d="M-44 0v-112h-5q49-30 98 0h-5v112h-10v-6h-68v6z" fill={mahogany}/>
  <path d="M-36-104h36v92h-36z" fill={wood}/>
  <path d="M0-104h36v92h-36z" fill="#4a3835"/>
  <path d="M4-30l2-56l12-8l12 8l2 56zM18-94v64" fill="#d9d0bd"/>
  <path d="M36-104l30-8v112l-30-12z" fill={wood}/>
  <path d="M-7-58h.1M59-56h.1" stroke={brass} stroke-width="6"/>
}

view Seesaw() {
  <path d="M-22 0l22-40l22 40z" fill={blue}/>
  <g transform="rotate(-24 0 -40)">
    <path d="M-54-46v-18h-8M54-46v-18h8" stroke-width="4"/>
    <rect x="-82" y="-47" width="164" height="10" rx="3" fill={red}/>
  </g>
  <circle cy="-40" r="5" fill={brass}/>
  <path d="M66-54q8 10 6 22M54-48q6 8 4 16"/>
}

view Magnet() {
  <path d="M-50-100v50a50 50 0 0 0 100 0v-50h-28v50a22 22 0 0 1-44 0v-50z" fill={red}/>
  <path d="M-50-100h28v24h-28zM22-100h28v24h-28z" fill={steel}/>
  <text x="-36" y="-82" font-size="15" font-weight="bold">"N"</text>
  <text x="36" y="-82" font-size="15" font-weight="bold">"S"</text>
  <path
    d="M-36-106l10-16l10 8l14-14l12 14l14-8l12 16M-58-98l-10-4l2-8l-10-4M58-98l10-4l-2-8l10-4"
    stroke={brass}
    stroke-width="3.5"
  />
}

view Snowman() {
  <ellipse cy="-3" rx="58" ry="9" fill={water}/>
  <path
    d="M-24-72l-34-18l-4-10m4 10l-10 2M24-72l34-12l6-9m-6 9l10 4"
    stroke={mahogany}
    stroke-width="3"
  />
  <ellipse cy="-30" rx="38" ry="30" fill="#fff"/>
  <circle cy="-70" r="26" fill="#fff"/>
  <circle cy="-108" r="19" fill="#fff"/>
  <path d="M0-109l24 5l-24 3z" fill="#f0952e"/>
  <path d="M-7-114h.1M7-114h.1M0-78h.1M0-64h.1M0-40h.1" stroke-width="5"/>
}
