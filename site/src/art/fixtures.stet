// The larger things that a bowl can run into. Each stands on the origin.

pub view MowerShed() {
  <path d="M-72 0v-98h144v98z" fill="#b98a55"/>
  <path d="M-72-78h144M-72-58h144M-72-38h144M-72-18h144" stroke-width=".8"/>
  <path d="M-52 0v-70h42v70z" fill="#3f6f56"/>
  <path d="M12-68h40v30h-40zM32-68v30M12-53h40" fill="#dff0f4"/>
  <path d="M-80-104l166 6v8l-166-4zM76-90h10v80l8 6l-6 7l-12-9z" fill="#6f7580"/>
  <text x="-31" y="-48" font-size="9" style.fill="#fff">"MOWER"</text>
}

pub view Bus() {
  <rect x="-108" y="-118" width="216" height="106" rx="12" fill="#cf3b32"/>
  for window in 0..5 {
    <rect x={window * 40 - 97} y="-108" width="33" height="23" rx="4" fill="#fdf0c4"/>
    <rect x={window * 40 - 97} y="-58" width="33" height="22" rx="4" fill="#fdf0c4"/>
  }
  <path d="M-98-59h35v47h-35z" fill="#4a3835"/>
  <path d="M-80-58v45" stroke="#fff"/>
  <path d="M-108-79h216v15h-216z" fill="#fffaf0"/>
  <text y="-67" font-size="12" font-weight="bold" letter-spacing="2">"14 KETTERING"</text>
  for wheel in [-40, 68] {
    <circle cx={wheel} cy="-12" r="15" fill="#3b3a42"/>
    <circle cx={wheel} cy="-12" r="6" fill="#cfd4da"/>
  }
}

pub view OpenGate() {
  <path d="M-26 2v-48h52v48" fill="#d9cf9a" stroke="none"/>
  <path d="M-30 2v-52h7v52zM23 2v-52h7v52z" fill="#fffaf0"/>
  <path
    d="M30-40l34 14v38l-34-16zM30-28l34 14M30-16l34 15M30-4l34-22"
    stroke="#fffaf0"
    stroke-width="3.5"
  />
}

pub view Sprinkler() {
  <path
    d="M4-26q30-190 116-96M6-26q40-160 90-96M2-26q24-220 142-98"
    stroke="#4da3d1"
    stroke-width="3.5"
    stroke-dasharray="9 7"
  />
  <path d="M-16 0q2-8 12-8v-14l10-4l2 6l-4 2v10q10 0 12 8z" fill="#e2b52f"/>
}

pub view Balloons() {
  <path d="M0 0l-22-34M0 0v-46M0 0l24-32" stroke-width="1"/>
  <ellipse cx="-28" cy="-50" rx="17" ry="21" fill="#4d7fb8"/>
  <ellipse cx="29" cy="-48" rx="17" ry="21" fill="#f0c23c"/>
  <ellipse cy="-64" rx="18" ry="22" fill="#d1493f"/>
}

pub view Brook() {
  <path
    d="M-150 14q-10-46 60-46q50 0 80 10q60-20 120-14q50 8 36 50h-44q10-24-20-20q-80 18-130 0q-70-16-58 20z"
    fill="#8ccbe0"
  />
  <path d="M-80-20q5 4 10 0q5 4 10 0M60-22q5 4 10 0q5 4 10 0" stroke="#fff"/>
  <path d="M-52 2v-44q52-34 104 0v44h-22q0-34-30-34t-30 34z" fill="#d9d0bd"/>
  <path d="M-44-30h10M-14-46h12M14-42h12M36-20h10M152-4l2-34M160-4l8-28"/>
  <path d="M154-38l1-10M168-32l3-9" stroke="#7a5636" stroke-width="5"/>
}
