import ../rules/scores { Score }

// The words beside it give the figures, so a screen reader is spared the bar.
pub view Meter(score: Score) {
  <div class="meter" aria-hidden="true"><div style.width="{score.percent() else 0}%"></div></div>
}
