// The cards that record what the cameraman makes of it all.
import ./fjord { Tower }

pub type Intertitle =
  | arrival
  | next_summer
  | missed(suspicion: Int, had: Int)
  | caught(tower: Tower, catches: Int)
  | nothing_left

pub table in_words(count: Int) -> Str {
  0    => "no"
  1    => "one"
  2    => "two"
  3    => "three"
  4    => "four"
  5    => "five"
  6    => "six"
  else => "seven"
}

// A card has a statement, and then an afterthought.
pub fn Intertitle.lines(self) -> (Text, Text) {
  match self {
    :arrival => ("Mr. Pym has rowed forty miles to film falling ice.", "You are the ice.")
    :next_summer => ("Next summer.", "Mr. Pym has had an idea while shaving.")
    :missed(suspicion, had) => suspicious_lines(suspicion, had)
    :caught(tower, catches) => triumphant_lines(tower, catches)
    :nothing_left => ("There had been a glacier here.", "He has the brochure.")
  }
}

fn suspicious_lines(suspicion: Int, had: Int) -> (Text, Text) {
  match suspicion {
    1 => ("Odd.", "He could have sworn there were {in_words(had)}.")
    2 => ("He counts them again.", "He takes off a mitten, to be sure.")
    3 => ("A cunning plan!", "Next time he will only PRETEND to look away.")
    4 => ("He begins to suspect the seal.", "The seal declines to comment.")
    5 => ("“I know what you are doing,” he tells the ice.", "He limbers up for another feint.")
    else => ("One tower remains.", "Mr. Pym has given up blinking.")
  }
}

fn triumphant_lines(tower: Tower, catches: Int) -> (Text, Text) {
  match catches {
    1 => ("“{tower.full_title()}! I got it! I GOT it!”", "You have never been so embarrassed.")
    2 => ("{tower.full_title()}, in the can.", "He starts on his acceptance speech.")
    3 => ("{tower.full_title()}, in perfect focus.", "The other glaciers will hear of this.")
    else => ("{tower.full_title()} too.", "Admit it. You are posing.")
  }
}
