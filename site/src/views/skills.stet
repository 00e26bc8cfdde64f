// How each skill is drawn. It has the same emblem wherever it's shown.
import icons { Icon }
import ../rules/marking { Answer, Outcome, Skill }
import ../rules/scores { Score, skill_score }

pub view Emblem(skill: Skill) {
  match skill {
    :shape => <Icon name={icons.shapes}/>
    :tone => <Icon name={icons.music}/>
    :crossing => <span lang="vi" aria-hidden="true">"đ"</span>
  }
}

// A wrong one is filled and square, so that it isn't told by its color alone.
pub view Pip(skill: Skill, outcome: Outcome) {
  <span class="pip pip-{outcome.name}" role="img" aria-label="{skill.label} {outcome.name}">
    <Emblem skill={skill}/>
  </span>
}

fn overall(score: Score) -> Outcome {
  if score.right == score.asked { :right } else { :wrong }
}

pub view SkillScores(answers: [Answer]) {
  <ul class="scores">
    for skill in Skill.all {
      score = skill_score(answers, skill)
      if score.asked == 0 { continue }
      <li>
        <Pip skill={skill} outcome={overall(score)}/>
        "{skill.label} "
        <strong>"{score.right} of {score.asked}"</strong>
      </li>
    }
  </ul>
}
