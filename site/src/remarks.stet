// What the members say.
import ./facts { Verdict }
import ./members { Member }

pub table on_winning(member: Member, verdict: Verdict) -> Str {
  :pargeter | :counts => "How kind. I shall put that in my little book."
  :pargeter | :dead   => "I do hate to win this way. Is that the cup?"
  :blount   | :counts => "Sound judgement. Always said so."
  :blount   | :dead   => "Discipline is restored."
  :thrupp   | :counts => "You must come to drinks. Not this year."
  :thrupp   | :dead   => "We shall say no more about the rent."
  :okafor   | :counts => "I am obliged. Might I have that in triplicate?"
  :okafor   | :dead   => "I shall not be seeking costs."
  :nair     | :counts => "As the model predicted."
  :nair     | :dead   => "It would never have survived peer review."
  :kevin    | :counts => "Mum! Wind the window down!"
  :kevin    | :dead   => "Does that mean me? Is it me?"
}

pub table on_losing(member: Member, verdict: Verdict) -> Str {
  :pargeter | :counts => "Never mind. I have outlived four Secretaries."
  :pargeter | :dead   => "Could you say that again, dear, slowly? My pencil’s blunt."
  :blount   | :counts => "Very well. Two can play at that game."
  :blount   | :dead   => "I shall be writing to the newsletter."
  :thrupp   | :counts => "This would make such a good car park."
  :thrupp   | :dead   => "Remind me when your lease is up."
  :okafor   | :counts => "A bold ruling. I look forward to using it."
  :okafor   | :dead   => "With the greatest possible respect: noted."
  :nair     | :counts => "Let us see whether that result can be reproduced."
  :nair     | :dead   => "I am starting a spreadsheet."
  :kevin    | :counts => "This is why young people are leaving the sport."
  :kevin    | :dead   => "I’d already cleared a shelf."
}
