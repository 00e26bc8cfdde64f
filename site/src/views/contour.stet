import ../rules/letters { Tone }

table pitch(tone: Tone) -> Str {
  :level   => "M3 8 H37"
  :rising  => "M3 16 Q24 15 37 3"
  :falling => "M3 11 L37 19"
  :dipping => "M3 10 Q20 31 37 8"
  :broken  => "M3 11 Q9 12 15 16 M22 14 Q31 10 37 3"
  :heavy   => "M8 11 Q20 12 25 22"
}

// A sketch of how the voice moves in a tone, since she knows the tones by ear.
pub view Contour(tone: Tone) {
  <svg
    viewBox="0 0 40 24"
    width="30"
    height="18"
    fill="none"
    stroke="currentColor"
    stroke-width="2.5"
    stroke-linecap="round"
    aria-hidden="true"
  >
    <path d={pitch(tone)}/>
  </svg>
}
