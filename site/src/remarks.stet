// What the members say.
import ./facts { Verdict }
import ./members { Member }
import ./precedent { Comparison, Force }

pub table on_winning(member: Member, verdict: Verdict) -> Str {
  :pargeter | :counts => "How kind. I shall put that in my little book."
  :pargeter | :dead   => "I do hate to win this way. Is that the cup?"
  :blount   | :counts => "Sound judgement. Always said so."
  :blount   | :dead   => "Discipline is restored."
  :thrupp   | :counts => "You must come to drinks. Not this year."
  :thrupp   | :dead   => "We shall say no more about the rent."
  :okafor   | :counts => "I am obliged. Might I have that in triplicate?"
  :okafor   | :dead   => "I shall not be seeking costs."
  :nair     | :counts => "As the model predicted."
  :nair     | :dead   => "It would never have survived peer review."
  :kevin    | :counts => "Mum! Wind the window down!"
  :kevin    | :dead   => "Does that mean me? Is it me?"
}

pub table on_losing(member: Member, verdict: Verdict) -> Str {
  :pargeter | :counts => "Never mind. I have outlived four Secretaries."
  :pargeter | :dead   => "Could you say that again, dear, slowly? My pencil’s blunt."
  :blount   | :counts => "Very well. Two can play at that game."
  :blount   | :dead   => "I shall be writing to the newsletter."
  :thrupp   | :counts => "This would make such a good car park."
  :thrupp   | :dead   => "Remind me when your lease is up."
  :okafor   | :counts => "A bold ruling. I look forward to using it."
  :okafor   | :dead   => "With the greatest possible respect: noted."
  :nair     | :counts => "Let us see whether that result can be reproduced."
  :nair     | :dead   => "I am starting a spreadsheet."
  :kevin    | :counts => "This is why young people are leaving the sport."
  :kevin    | :dead   => "I’d already cleared a shelf."
}

pub table on_citing(member: Member, force: Force) -> Str {
  :pargeter | :binding => "I’m sure you remember what you said, dear. I have it here in case."
  :pargeter | _        => "Doesn’t it put you in mind of something, dear?"
  :blount   | :binding => "Standing orders, Secretary. Your own."
  :blount   | _        => "Same terrain as last time, give or take."
  :thrupp   | :binding => "One had understood you to be a person of your word."
  :thrupp   | _        => "It is near enough, and I am in a hurry."
  :okafor   | :binding => "The case is on all fours with your own learned judgment."
  :okafor   | _        => "I rely on the spirit of the thing, if not the letter."
  :nair     | :binding => "Same inputs, same output. Or are you faulty?"
  :nair     | _        => "It is the same, to within experimental error."
  :kevin    | :binding => "But you said! You did say!"
  :kevin    | _        => "Isn’t it a bit like that other one?"
}

pub fn on_citing_own_defeat(title: Str) -> Text {
  "You ruled against me in {title}. I have since come to see the wisdom of it."
}

pub table on_being_shown(comparison: Comparison) -> Str {
  :same_in_both     => "That happened both times. It is the opposite of a difference."
  :never_mattered   => "You had the chance to say that mattered, and you didn’t."
  :only_strengthens => "Quite so, and it makes my case stronger. Do go on."
  else              => "Well, if you are going to be like that."
}
