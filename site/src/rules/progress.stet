// What she has done so far. Lines and words are known by their spelling and not by their place, so
// editing a recipe keeps the progress of all that didn't change.
import json { Json }
import ./cards { Card }
import ./lines { Line }

// How a line went when it was last asked. `turn` counts the cards that had been checked by then.
pub data Attempt { is_right: Bool, turn: Int }

pub data Progress { turn: Int = 0, lines: Map<Text, Attempt> = Map() }
pub Progress is Json

pub fn Progress.record(edit self, card: Card) {
  @turn += 1
  if card.topic is :line {
    for passage in card.passages {
      @lines[passage.line.spelling] = Attempt { is_right: card.is_right(), turn: @turn }
    }
  }
}

pub type Standing = unseen | missed | restored

pub fn Progress.standing(self, line: Line) -> Standing {
  attempt = @lines.get(line.spelling) else return :unseen
  if attempt.is_right { :restored } else { :missed }
}

// It's 0 for a line that she hasn't seen.
pub fn Progress.last_turn(self, line: Line) -> Int { @lines.get(line.spelling)?.turn else 0 }
