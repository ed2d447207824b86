// Small pieces that several screens share.
import ../art/people { Mood, Portrait }
import ../art/scene { Scene }
import ../disputes { Dispute }
import ../facts { Verdict }
import ../members { Member }

pub view StampedScene(dispute: Dispute, verdict: Verdict) {
  <div class="framed for-{verdict.name}">
    <Scene dispute={dispute} verdict={verdict}/>
    <span class="stamp">{verdict.stamp}</span>
  </div>
}

pub view Remark(member: Member, mood: Mood, words: Text) {
  <div class="remark">
    <Portrait member={member} mood={mood}/>
    <div><small>{member.title}</small><p class="speech">"“{words}”"</p></div>
  </div>
}
