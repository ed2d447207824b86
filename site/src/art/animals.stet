// The animals. Each stands on the origin and faces the jack, to the right.

pub view Spaniel() {
  <path d="M-38-42q-22-6-22-28q16 6 30 20" fill="#8a4f2b"/>
  <path d="M-68-62q2 10 8 16M-48-76q7 3 11 9"/>
  <path d="M-42 0l2-22q-8-32 22-32h40q14 10 8 34l2 20h-13l-3-18h-40l-5 18z" fill="#fffaf0"/>
  <path d="M-26-53h30q0 22-17 20t-13-20" fill="#8a4f2b"/>
  <path d="M46-54q2 14 9 10q3-4-1-12" fill="#f08fa8"/>
  <path d="M14-66q2-19 20-18q12 1 15 12l15 3q3 15-16 16q-30 10-34-13" fill="#fffaf0"/>
  <path d="M26-82q-18-2-18 24q-3 16 10 16q15-6 8-40" fill="#8a4f2b"/>
  <path d="M40-71h.1" stroke-width="5"/>
  <path d="M63-68h.1" stroke-width="8"/>
}

pub view Molehill() {
  <path d="M-32 0q6-10 14-12q6-12 18-10q14-2 18 10q10 2 14 12q-32 7-64 0" fill="#85603d"/>
  <path d="M-12-6h3M4-12h3M12-4h3"/>
}

pub view Mole() {
  <path d="M-17-12q-4-46 17-46t17 46z" fill="#5c5866"/>
  <path d="M-11-44q3 2 6 0M5-44q3 2 6 0M-8-35l-16-3M-8-33l-15 3M8-35l16-3M8-33l15 3"/>
  <ellipse cy="-36" rx="6" ry="4.5" fill="#f4a7b4"/>
  <Molehill/>
  <path d="M-20-22l3 8l2-4l3 4l2-4l3 2l-1-8zM20-22l-3 8l-2-4l-3 4l-2-4l-3 2l1-8z" fill="#f4a7b4"/>
}

pub view Goose() {
  <path d="M-8-18l-4 18h10M8-18l18 8l5-8" stroke="#d97a1e" stroke-width="3.5"/>
  <path d="M38-96l20 6l-20 5z" fill="#f0952e"/>
  <path
    d="M-48-54q26 8 56 0q12-2 10-32q0-15 12-15q14 2 9 17q-7 4-4 18q10 50-34 50q-40 0-49-38"
    fill="#fff"
  />
  <path d="M-26-42q14 22 38 0M27-96l7 3"/>
  <path d="M31-90h.1" stroke-width="4"/>
}

pub view Tortoise() {
  <path d="M-34-14v14h15v-14M16-14v14h15v-14M-42-16l-12 4l12 2" fill="#c9bd75"/>
  <path d="M38-22q8-2 10-10q4-10 16-6q10 8 0 16q-12 10-26 10" fill="#c9bd75"/>
  <path d="M-44-12q2-42 44-42t44 42z" fill="#8b6a3a"/>
  <path d="M-12-44h24l8 12l-8 12h-24l-8-12zM-20-32h-18M20-32h18M-12-44l-4-8M12-44l4-8M-12-20l-4 8M12-20l4 8"/>
  <path d="M55-32h6M58-25h7"/>
}

pub view Goat() {
  <path d="M-38-56l-10-14l14 6z" fill="#e9e2d0"/>
  <path d="M-38 0v-34q-8-28 18-28h36l12-18l16 10l-12 30l2 40h-9l-5-30h-42l-5 30z" fill="#e9e2d0"/>
  <path d="M34-88q-4-18-22-16q12 4 14 20z" fill="#9a7448"/>
  <path d="M50-66l-2 18l10-16" fill="#fff"/>
  <path d="M24-82q12-14 24-2l14 10q0 12-14 9q-22-2-24-17M28-82l-16 2l14 6" fill="#e9e2d0"/>
  <path d="M42-79h.1" stroke-width="5"/>
}

pub view Ferret() {
  <path d="M-40-20q-22 4-28-14q16 0 32 4z" fill="#6a4430"/>
  <path
    d="M-42 0q-8-44 28-44q20 0 34 12l12-14l14 12q-6 16-16 20l4 14h-11l-5-12q-20-14-42-6l-6 18z"
    fill="#c9a26b"
  />
  <path d="M32-54q-6-10 2-11l5 7q12 0 23 14q-6 10-20 9q-14-4-10-19" fill="#fffaf0"/>
  <path d="M42-50l8 2" stroke="#6a4430" stroke-width="7"/>
  <path d="M47-49h.1" stroke="#fff" stroke-width="2.5"/>
  <path d="M62-44h.1" stroke="#f08fa8" stroke-width="6"/>
}
