// The picture of a dispute. The Vicar, the notice, the sunset, the call and the clapping are drawn
// from its facts, so that the picture can't disagree with them. In a later season, so is the rest.
import ../disputes { Dispute, Incident }
import ../facts { Verdict }
import ../stories { Subject, subject_of }
import ./grounds { Grounds, Notice }
import ./people { Figure, Mood, Vicar }
import ./props { Costume, Props }
import ./staging { Staging, Trimmings }

// The way that the bowl went, from the mat to the jack. It's written as CSS, which moves the bowl.
table first_route(incident: Incident) -> Literal {
  :tea_tent  => "path('M104 306C230 300 130 205 250 196L380 196C500 200 370 290 478 296')"
  :spaniel   => "path('M104 306C170 304 230 290 215 250S190 196 290 200S440 200 400 240S420 296 478 296')"
  :drainpipe => "path('M104 306Q180 290 200 218Q205 40 262 92L404 98L406 200Q400 290 478 296')"
  :mole      => "path('M104 306L190 290C200 335 270 330 305 312S410 340 420 284Q450 270 478 296')"
  :trifle    => "path('M104 306Q300 250 478 296')"
  :goose     => "path('M104 306Q200 280 300 290Q400 180 478 296')"
  :bus       => "path('M104 306C230 290 170 180 230 150L400 130Q490 90 478 296')"
  :tortoise  => "path('M104 306Q170 310 205 280q20-25 40 0t40 0t40 0t40-10Q440 220 478 296')"
  :sprinkler => "path('M104 306Q190 300 252 262Q340 330 478 296')"
  :balloons  => "path('M104 306C220 300 200 200 262 132S300 20 380 34S490 120 478 296')"
  :brook     => "path('M104 306Q190 290 180 222C190 170 270 180 310 194S450 170 440 222Q430 290 478 296')"
  :final     => "path('M104 306C210 300 150 200 240 196L330 190C520 120 300 10 250 60S480 130 440 220Q420 290 478 296')"
}

table later_route(has_left_green: Bool) -> Literal {
  true  => "path('M104 306Q200 300 290 284C350 220 270 50 370 36S520 130 490 210Q470 260 478 296')"
  false => "path('M104 306Q200 300 290 284C400 290 560 270 520 244S380 230 384 280Q390 310 478 296')"
}

fn route(dispute: Dispute) -> Literal {
  if dispute.origin is :incident(incident) { return first_route(incident) }
  later_route(dispute.facts.has(:left_green))
}

fn trail(dispute: Dispute) -> Text { route(dispute).replace("path('", "").replace("')", "") }

table first_call(incident: Incident) -> Str {
  :drainpipe => "Off the roof!"
  :bus       => "Back at ten past eight."
  :tortoise  => "Tortoise, then jack."
  :brook     => "By water."
  else       => "The lot!"
}

fn call(subject: Subject) -> Text {
  match subject {
    :incident(incident) => first_call(incident)
    :yarn(yarn) => yarn.call
  }
}

// How the member who wants `side` takes a verdict.
pub fn mood_of(side: Verdict, verdict: Verdict?) -> Mood {
  given = verdict else return :waiting
  if given == side { :pleased } else { :cross }
}

pub view Scene(dispute: Dispute, verdict: Verdict? = none, is_rolling: Bool = false) {
  subject = subject_of(dispute)

  <svg
    class="scene inked"
    class.rolling={is_rolling}
    viewBox="0 0 640 340"
    role="img"
    aria-label="A sketch of {dispute.title}"
  >
    <Grounds is_evening={dispute.facts.has(:slow)}/>
    if dispute.facts.has(:committee) {
      <g class="notice" transform="translate(128 208)"><Notice/></g>
    }
    if dispute.facts.has(:vicar) { <g class="vicar" transform="translate(522 208)"><Vicar/></g> }
    <path d="M26 306h76l-6 22h-82z" fill="#4a4a4f"/>
    <path class="trail" d={trail(dispute)}/>
    <circle cx="498" cy="301" r="6" fill="#fff"/>
    <g class="bowl" style.offset-path={route(dispute)}>
      <Bowl/>
      match subject {
        :incident(incident) => <Costume incident={incident}/>
        :yarn(yarn) => <Trimmings yarn={yarn} facts={dispute.facts}/>
      }
    </g>
    match subject {
      :incident(incident) => <Props incident={incident}/>
      :yarn(yarn) => <Staging yarn={yarn} facts={dispute.facts}/>
    }
    <Players dispute={dispute} verdict={verdict}/>
    if dispute.facts.has(:announced) { <Call words={call(subject)}/> }
  </svg>
}

view Bowl() {
  <circle r="12" fill="#35302e"/>
  <circle cx="2" cy="1" r="4.5" fill="#e8c659" stroke="none"/>
  <path d="M-8-3q2-5 6-5" stroke="#fff" opacity=".6"/>
}

view Players(dispute: Dispute, verdict: Verdict?) {
  is_clapping = dispute.facts.has(:applause)

  <g transform="translate(58 318)">
    <Figure member={dispute.bowler} mood={mood_of(:counts, verdict)}/>
  </g>
  <g transform="translate(592 320)">
    <Figure member={dispute.opponent} mood={mood_of(:dead, verdict)} is_clapping={is_clapping}/>
    if is_clapping {
      <text class="clap" x="-62" y="-72" font-size="13" font-style="italic">"clap!"</text>
    }
  </g>
}

view Call(words: Str) {
  <path d="M18 108h122q8 0 8 8v18q0 8-8 8h-74l-12 56l-4-56h-32q-8 0-8-8v-18q0-8 8-8" fill="#fff"/>
  <text class="call" x="79" y="130" font-size="13" font-style="italic">{words}</text>
}
