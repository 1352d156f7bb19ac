// What the Department of Anticipation lets slip about itself as the night goes on.
import ../rules/position { Player }
import ../rules/round { Verdict }

pub fn greeting(round_number: Int) -> Text {
  match round_number {
    1 => "Good evening. We noticed your lamp. That sandwich has been going round since 1987, and "
      + "it seems a waste. Shall we play for it? You first."
    2 => "We are the Department of Anticipation. We knew what everyone upstairs would want, and "
      + "sent it up a minute before they asked. Pens. Aspirin. Resignation forms."
    3 => "The sandwich was for our leaving party. We couldn't agree how to stack it, and Mr. Lyle "
      + "said nobody goes home until it's settled. We shall be trying properly now."
    4 => "In the end, nobody upstairs ever had to ask for anything. So a review found that there "
      + "had been no requests for our services. We did see it coming."
    else => "In all our years, you are the first person who has tried to work out what we want. "
      + "It's a very odd feeling. Do go on."
  }
}

pub table on_blackout(round_number: Int, dark_floors: Int) -> Str {
  1      | 1 => "That was the fourth floor. Don't mind the lights. The blower needs the current."
  2      | 1 => "There goes the boardroom. We sent them a plan to save the firm. It's still pending."
  3      | 1 => "We can still hear the typing pool some nights. It may be the pipes."
  4      | 1 => "The other slice of toast took early retirement. We get a card at Christmas."
  _      | 1 => "We anticipated your being hired, you know. We've had the desk ready since 1986."
  1 or 3 | 2 => "Two floors left. You'll find your eyes adjust. Ours did."
  _      | 2 => "Some more of us have come to watch. Please don't count."
  _      | _ => "One floor left. It isn't so bad, the dark. It's mostly filing."
}

pub table on_verdict(verdict: Verdict) -> Str {
  :served(:you)         => "Enjoy it. We knew you'd want a napkin, and sent one up in 1987."
  :served(:basement)    => "Just as we like it. We have all had a good look, and put it back."
  :on_crumbs(:you)      => "Lights out. We've counted the crumbs by feel, and the round is yours."
  :on_crumbs(:basement) => "Lights out, and we have more crumbs. We've lived on less."
}

pub fn farewell(champion: Player) -> Text {
  match champion {
    :you => "We did not anticipate that. Nobody here has ever been surprised before, and Miss "
      + "Okafor has had to sit down. It's lovely. Keep the sandwich. We believe we can go home now."
    :basement => "That settles it, then. We have cut it into five, and Mr. Lyle is fetching the "
      + "coats. You'll want a rematch, of course. We sent the form up a minute ago."
  }
}
