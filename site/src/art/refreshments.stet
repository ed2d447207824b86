// The tea, before and after. Each piece stands on the origin.

pub view TeaTent() {
  <path d="M-88 0v-70h176v70z" fill="#fffaf0"/>
  <path d="M-78 0q18-24 22-60q4 36 22 60zM34 0q18-24 22-60q4 36 22 60z" fill="#5a4a40"/>
  <path d="M0-130v-24l24 7l-24 7" fill="#f0c23c"/>
  <path d="M-100-70q64-20 100-60q36 40 100 60{"q-10 14-20 0".repeat(10)}" fill="#fffaf0"/>
  <path
    d="M0-130q-26 40-60 60q10 14 20 0q10 14 20 0zM0-130q26 40 60 60q-10 14-20 0q-10 14-20 0z"
    fill="#d1493f"
  />
  <text y="-41" font-size="17" font-weight="bold">"TEAS"</text>
}

pub view FallenUrn() {
  <path d="M10 2q20-10 44-2q14 8-10 10q-44 3-34-8" fill="#b07a3e"/>
  <g transform="rotate(78)">
    <path d="M-22 20q-8-22 0-38h20q8 16 0 38zM-18 20v6h12v-6M-25-8q-9 4-1 12" fill="#cfd4da"/>
  </g>
}

pub view Teacup() {
  <path d="M8-10q9 1-1 7"/>
  <path d="M-10-13h20q0 13-10 13t-10-13" fill="#fff"/>
  <path d="M-8-9h16" stroke="#4d7fb8"/>
}

pub view Trestle() {
  <path d="M-56 0l10-30l10 30M36 0l10-30l10 30"/>
  <path d="M-70-42h140v16{"q-7 7-14 0".repeat(10)}z" fill="#fffaf0"/>
}

pub view Sandwich() {
  <path d="M-14 0l14-18l14 18v7h-28z" fill="#fbefcf"/>
  <path d="M-13 2h26" stroke="#5da03f" stroke-width="3"/>
}

pub view Scone() {
  <path d="M-10 0v-9q10-8 20 0v9z" fill="#e5b96f"/>
  <path d="M-9-5h18" stroke="#c22f3d" stroke-width="2.5"/>
}

pub view Trifle() {
  <path d="M34-2q22-12 50-2q20 10-14 12q-44 2-36-10" fill="#f8dc6c"/>
  <path d="M-46-72q-2-16 16-14q6-16 22-8q14-12 26 2q26-6 28 20z" fill="#fff"/>
  <path d="M-50-72h100l-2 20h-96z" fill="#f8dc6c"/>
  <path d="M-48-52h96l-4 18h-88z" fill="#d8405a"/>
  <path d="M-44-34h88q-6 28-26 30l8 6h-52l8-6q-20-2-26-30" fill="#ecc78c"/>
  <ellipse cx="-26" cy="-20" rx="9" ry="11" fill="#6a4430"/>
  <path d="M-22-92h.1M22-94h.1" stroke="#c22f3d" stroke-width="10"/>
  <path d="M58-50l12-8M62-36l18-2M58-22l12 5" stroke="#f8dc6c" stroke-width="5"/>
}

pub view ToppledCake() {
  <path d="M-32 0v-20h64v20zM-22-20v-17h44v17z" fill="#f7bfd0"/>
  <path d="M-32-14{"q4 6 8 0".repeat(8)}" stroke="#fff"/>
  <g transform="translate(34 -50) rotate(40)">
    <path d="M-13 0v-15h26v15z" fill="#f7bfd0"/>
    <circle cy="-19" r="4" fill="#c22f3d"/>
  </g>
}
