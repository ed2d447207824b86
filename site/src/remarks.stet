// What the members say.
import ./facts { Verdict }
import ./members { Member }
import ./precedent { Comparison, Force }

pub table on_winning(member: Member, verdict: Verdict) -> Str {
  :pargeter | :counts => "How kind. I shall put that in my little book."
  :pargeter | :dead   => "I do hate to win this way. Is that the cup?"
  :blount   | :counts => "Sound judgement. Always said so."
  :blount   | :dead   => "Discipline is restored."
  :thrupp   | :counts => "You must come to drinks. Not this year."
  :thrupp   | :dead   => "We shall say no more about the rent."
  :okafor   | :counts => "I am obliged. Might I have that in triplicate?"
  :okafor   | :dead   => "I shall not be seeking costs."
  :nair     | :counts => "As the model predicted."
  :nair     | :dead   => "It would never have survived peer review."
  :kevin    | :counts => "Mum! Wind the window down!"
  :kevin    | :dead   => "Does that mean me? Is it me?"
}

pub table on_losing(member: Member, verdict: Verdict) -> Str {
  :pargeter | :counts => "Never mind. I have outlived four Secretaries."
  :pargeter | :dead   => "Could you say that again, dear, slowly? My pencil’s blunt."
  :blount   | :counts => "Very well. Two can play at that game."
  :blount   | :dead   => "I shall be writing to the newsletter."
  :thrupp   | :counts => "This would make such a good car park."
  :thrupp   | :dead   => "Remind me when your lease is up."
  :okafor   | :counts => "A bold ruling. I look forward to using it."
  :okafor   | :dead   => "With the greatest possible respect: noted."
  :nair     | :counts => "Let us see whether that result can be reproduced."
  :nair     | :dead   => "I am starting a spreadsheet."
  :kevin    | :counts => "This is why young people are leaving the sport."
  :kevin    | :dead   => "I’d already cleared a shelf."
}

pub table on_citing(member: Member, force: Force) -> Str {
  :pargeter | :binding => "I’m sure you remember what you said, dear. I have it here in case."
  :pargeter | _        => "Doesn’t it put you in mind of something, dear?"
  :blount   | :binding => "Standing orders, Secretary. Your own."
  :blount   | _        => "Same terrain as last time, give or take."
  :thrupp   | :binding => "One had understood you to be a person of your word."
  :thrupp   | _        => "It is near enough, and I am in a hurry."
  :okafor   | :binding => "The case is on all fours with your own learned judgment."
  :okafor   | _        => "I rely on the spirit of the thing, if not the letter."
  :nair     | :binding => "Same inputs, same output. Or are you faulty?"
  :nair     | _        => "It is the same, to within experimental error."
  :kevin    | :binding => "But you said! You did say!"
  :kevin    | _        => "Isn’t it a bit like that other one?"
}

// `words` are the clauses of the ruling's deciding facts.
pub table on_bringing_try_on(member: Member, words: Str) -> Text {
  :pargeter | _ => "It was good enough to beat me, dear, that {words}. Your very words."
  :blount   | _ => "I have captured your guns, Secretary, and turned them round: {words}."
  :thrupp   | _ => "One was once told that it mattered that {words}. One took the hint."
  :okafor   | _ => "I quote the learned Secretary, with relish: {words}."
  :nair     | _ => "I have replicated your experiment from the other end. Once again, {words}."
  :kevin    | _ => "Mum wrote down what you said, and I’ve been practising. Look, {words}!"
}

pub table on_facing_try_on(member: Member) -> Str {
  :pargeter => "That was such a nice ruling, dear, when it was mine."
  :blount   => "Shot with my own precedent. Bad form."
  :thrupp   => "One had assumed that the ruling was for one’s personal use."
  :okafor   => "I now see grave difficulties in the argument that I won with."
  :nair     => "That result was never meant to be generalised."
  :kevin    => "You can’t use that one! That’s my one!"
}

// `words` are the clause of the new fact.
pub table on_bringing_loophole(member: Member, words: Str) -> Text {
  :pargeter | _ => "I’ve been through your ruling with my big glass, dear, and this time {words}."
  :blount   | _ => "There’s a gap in your line, Secretary. This time {words}."
  :thrupp   | _ => "One’s solicitor points out that this time {words}."
  :okafor   | _ => "Your ruling is, with respect, silent on a case where {words}."
  :nair     | _ => "I have changed exactly one variable. This time {words}."
  :kevin    | _ => "Ah, but this time {words}! You never said about that!"
}

pub table on_facing_loophole(member: Member, words: Str) -> Text {
  :pargeter | _ => "I’ve won this once already, dear. What of it if {words}?"
  :blount   | _ => "Same battle, same result. I don’t care if {words}."
  :thrupp   | _ => "Must one win everything twice, merely because {words}?"
  :okafor   | _ => "That {words} is a distinction without a difference."
  :nair     | _ => "That {words} is not statistically significant."
  :kevin    | _ => "But I won this one! Does it matter that {words}?"
}

// Nobody argues from a ruling that has fallen.
pub table on_losing_target(member: Member) -> Str {
  :pargeter => "I had it all written out, dear, and you’ve gone and changed your mind."
  :blount   => "The target has withdrawn. We attack regardless."
  :thrupp   => "One had prepared a speech, but one gathers that the law has moved."
  :okafor   => "My authority having expired, I am reduced to the merits."
  :nair     => "My source has been retracted. The data stand."
  :kevin    => "I spent all winter on that ruling, and now it’s gone."
}

pub fn on_citing_own_defeat(title: Str) -> Text {
  "You ruled against me in {title}. I have since come to see the wisdom of it."
}

pub table on_being_shown(comparison: Comparison) -> Str {
  :same_in_both     => "That happened both times. It is the opposite of a difference."
  :never_mattered   => "You had the chance to say that mattered, and you didn’t."
  :only_strengthens => "Quite so, and it makes my case stronger. Do go on."
  else              => "Well, if you are going to be like that."
}
