// The silver part of the trophy, whose foot stands on the origin.
import ../disputes { Incident }
import ./animals { Goose, Mole, Spaniel, Tortoise }
import ./fixtures { Balloons, Brook, Bus, MowerShed, Sprinkler }
import ./props { At, Costume }
import ./refreshments { Teacup, Trifle }

const silver: Literal = "#dfe3e8"

// The cup comes back from each trip to the engraver a little worse.
pub view Cup(names_struck: Int) {
  <Handle/>
  <g transform="scale(-1 1)"><Handle/></g>
  <path d="M-54 0q0-20 30-24q14-8 12-52h24q-2 44 12 52q30 4 30 24z" fill={silver}/>
  <ellipse cy="-58" rx="22" ry="8" fill={silver}/>
  <path d="M-96-226h192q4 130-96 154q-100-24-96-154" fill={silver}/>
  <path d="M68-224h26q4 126-92 150q70-40 66-150" fill="#bcc3cd" stroke="none"/>
  <path d="M-80-206q2 56 26 88" stroke="#fff" stroke-width="7"/>
  <text y="-184" font-size="15" letter-spacing="1">"THE QUIBBLING"</text>
  <text y="-160" font-size="22" font-weight="bold" letter-spacing="3">"CUP"</text>
  <text y="-139" font-size="13" font-style="italic">"All decisions are final"</text>
  <g transform="rotate({if names_struck >= 3 { -8 } else { 0 }} -100 -226)"><Lid/></g>
  if names_struck >= 1 { <Afterthought/> }
  if names_struck >= 2 {
    <path d="M-160-196l24 2l-1 26l-20 4zM-159-186l23 1M-157-175l22-2" fill="#f0d2a8"/>
  }
  if names_struck >= 5 { <path d="M62-224l-8 14l14 8l-4 12l12 6l-4 14"/> }
}

view Handle() {
  <path d="M-95-212q-66-22-62 34q6 50 88 62l-4-12q-66-12-71-52q-1-34 50-18" fill={silver}/>
}

view Lid() {
  <path d="M-92-232q30-26 82-30l4-14h12l4 14q52 4 82 30z" fill={silver}/>
  <rect x="-102" y="-234" width="204" height="10" rx="5" fill={silver}/>
  <circle cy="-290" r="17" fill={silver}/>
  <circle cx="3" cy="-289" r="6"/>
}

view Afterthought() {
  <At x={8} y={-114} turn={-7}>
    <rect x="-42" y="-12" width="84" height="23" fill="#e6c56a"/>
    <text class="afterthought" y="5" font-size="14" font-style="italic">"more or less"</text>
  </At>
}

// Each has its own place, on the cup or on the top of the plinth.
pub view Ornament(incident: Incident) {
  <g class="ornament" data-incident={incident}>
    match incident {
      :tea_tent => <At x={-98} y={-102} turn={-70} scale={1.9}><Teacup/></At>
      :spaniel => <At x={-158} y={0} scale={0.55}><Spaniel/></At>
      :drainpipe => <At x={130} y={-216} scale={0.3}><MowerShed/></At>
      :mole => <At x={-56} y={-250} turn={-18} scale={0.7}><Mole/></At>
      :trifle => <At x={-96} y={-1} scale={0.45}><Trifle/></At>
      :goose => <At x={84} y={0} scale={0.6}><Goose/></At>
      :bus => <At x={156} y={-1} scale={0.35}><Bus/></At>
      :tortoise => <At x={58} y={-252} turn={16} scale={0.55}><Tortoise/></At>
      :sprinkler => <At x={155} y={-172} turn={70} scale={0.65}><Sprinkler/></At>
      :balloons => <At x={-148} y={-208} turn={-24} scale={1.05}><Balloons/></At>
      :brook => <At x={58} y={-58} turn={-14} scale={0.3}><Brook/></At>
      :final => <At x={-3} y={-292} scale={1.5}><Costume incident={incident}/></At>
    }
  </g>
}
