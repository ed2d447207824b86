// What each incident adds to the grounds, and to the bowl.
import ../disputes { Incident }
import ./animals { Goose, Mole, Molehill, Spaniel, Tortoise }
import ./fixtures { Balloons, Brook, Bus, MowerShed, OpenGate, Sprinkler }
import ./refreshments { FallenUrn, Sandwich, Scone, TeaTent, Teacup, ToppledCake, Trestle, Trifle }

pub view At(x: Int, y: Int, turn: Int = 0, scale: F64 = 1.0, children: view()) {
  <g transform="translate({x} {y}) rotate({turn}) scale({scale})">children()</g>
}

pub view Props(incident: Incident) {
  match incident {
    :tea_tent => <WreckedTent x={315}/>
    :spaniel => <SpanielAndSandwiches/>
    :drainpipe => <At x={325} y={208}><MowerShed/></At>
    :mole => <Molehills/>
    :trifle => <At x={300} y={298} scale={1.15}><Trifle/></At>
    :goose => <GooseAndGate/>
    :bus => <At x={316} y={178}><Bus/></At>
    :tortoise => <At x={340} y={312} scale={1.3}><Tortoise/></At>
    :sprinkler => <WetScones/>
    :balloons => <CakeAndBalloons/>
    :brook => <At x={312} y={204}><Brook/></At>
    :final => <Everything/>
  }
}

// Drawn around the middle of the bowl.
pub view Costume(incident: Incident) {
  match incident {
    :trifle => {
      <path d="M-13-3q0-12 9-11q4-6 9 0q8 0 8 11q-4 5-7-1q-5 6-9 0q-6 6-10 1" fill="#fff"/>
      <circle cy="-20" r="4.5" fill="#c22f3d"/>
    }
    :balloons => <path d="M0-12l-14-10v14l28-12v14zv24" stroke="#f2679a" stroke-width="3.5"/>
    :final => {
      <path d="M-16 3q0-24 16-24t16 24z" fill="#f0c23c"/>
      <path d="M-13-4h26M-10-12h20" stroke="#d1493f" stroke-width="3"/>
      <circle cy="-24" r="4.5" fill="#d1493f"/>
    }
    else => {}
  }
}

view WreckedTent(x: Int) {
  <At x={x} y={206}>
    <TeaTent/>
    <At x={-8} y={-2}><FallenUrn/></At>
    <At x={114} y={-48} turn={35}><Teacup/></At>
    <At x={128} y={-92} turn={-50}><Teacup/></At>
  </At>
}

view SpanielAndSandwiches() {
  <At x={300} y={208}>
    <Trestle/>
    <At x={-48} y={-50}><Sandwich/></At>
    <At x={-14} y={-86} turn={-30}><Sandwich/></At>
    <At x={30} y={-104} turn={50}><Sandwich/></At>
    <At x={62} y={-68} turn={140}><Sandwich/></At>
  </At>
  <At x={378} y={320} scale={1.1}><Spaniel/></At>
}

view Molehills() {
  <At x={192} y={300}><Molehill/></At>
  <At x={305} y={318} scale={1.6}><Mole/></At>
  <At x={420} y={296}><Molehill/></At>
}

view GooseAndGate() {
  <At x={220} y={170}><OpenGate/></At>
  <At x={300} y={308} scale={1.35}><Goose/></At>
}

view WetScones() {
  <At x={380} y={208}>
    <Trestle/>
    for x in [-44, -18, 8, 34] { <At x={x} y={-42}><Scone/></At> }
  </At>
  <path d="M236 278q40-18 120 4q90 4 70 22q-120 16-190-26" fill="#a9d8e2b0" stroke="none"/>
  <At x={256} y={262}><Sprinkler/></At>
}

view CakeAndBalloons() {
  <At x={270} y={208}><Trestle/></At>
  <At x={270} y={166}><ToppledCake/></At>
  <At x={372} y={106} turn={12}><Balloons/></At>
}

view Everything() {
  <At x={432} y={170}><OpenGate/></At>
  <WreckedTent x={268}/>
  <At x={370} y={320}><Goose/></At>
}
