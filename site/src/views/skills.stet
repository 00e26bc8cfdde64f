// How each skill is drawn. It has the same letter wherever it's shown.
import ../rules/marking { Answer, Outcome, Skill }
import ../rules/scores { Score, skill_score }

table emblem(skill: Skill) -> Str {
  :shape    => "â"
  :tone     => "á"
  :crossing => "đ"
}

// A wrong one is filled and square, so that it isn't told by its color alone.
pub view Pip(skill: Skill, outcome: Outcome) {
  <span class="pip viet pip-{outcome.name}" role="img" aria-label="{skill.label} {outcome.name}">
    {emblem(skill)}
  </span>
}

fn overall(score: Score) -> Outcome {
  if score.right == score.asked { :right } else { :wrong }
}

pub view SkillScores(answers: [Answer]) {
  <ul class="scores">
    for skill in Skill.all {
      score = skill_score(answers, skill)
      if score.asked == 0 { continue }
      <li>
        <Pip skill={skill} outcome={overall(score)}/>
        "{skill.label} "
        <strong>"{score.right} of {score.asked}"</strong>
      </li>
    }
  </ul>
}
