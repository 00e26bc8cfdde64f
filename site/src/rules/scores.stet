// Adds up answers.
import ./collection { Collection }
import ./marking { Answer, Skill }
import ./progress { Progress }

pub data Score { right: Size, asked: Size } where right <= asked

// It rounds down, so 100 means that nothing was wrong.
pub fn Score.percent(self) -> Int? {
  claim (result == 100) == (@asked > 0 and @right == @asked)

  if @asked == 0 { none } else { 100 * Int(@right) / @asked }
}

pub fn skill_score(answers: [Answer], skill: Skill) -> Score {
  claim result.right == answers.count(answer => answer.outcome(skill) == :right)
  claim result.asked - result.right == answers.count(answer => answer.outcome(skill) == :wrong)

  var right = 0, asked = 0
  for answer in answers {
    match answer.outcome(skill) {
      :right => (right, asked) = (right + 1, asked + 1)
      :wrong => asked += 1
      :unasked => {}
    }
  }

  Score { right, asked }
}

// How many of a dish's lines she restored when they were last asked.
pub fn dish_score(collection: Collection, progress: Progress, dish: Size) -> Score {
  places = collection.asked[dish]
  Score {
    right: places.count(place => progress.standing(collection.line_at(place)) == :restored),
    asked: places.size,
  }
}
