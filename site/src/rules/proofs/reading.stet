// Why reading never gives up on characters that spell a syllable.
part of reading

// Whether this accent can go on the last letter.
spec fn fits(syllable: Syllable, accent: Char) -> Bool {
  letter = syllable.letters.last() else return false
  if sign_of(accent) is some(sign) {
    return can_take(letter.base, sign) and (letter.sign == :plain or letter.sign == sign)
  }

  tone = tone_of(accent) else return false
  letter.is_vowel()
    and (syllable.tone == :level or syllable.tone_on(syllable.letters.size - 1) == tone)
}

// What has been read so far has only marks that the whole syllable has, so the next can't clash.
proof fn accents_fit(chars: [Char], at: Int, so_far: Syllable, meant: Syllable) {
  require 0 <= at < chars.size and letter_of(chars[at]) is none
  require has_letters_of(so_far, chars[..at]) and has_marks_of(so_far, chars[..at])
  require so_far.tone == :level or 0 <= so_far.tone_at < so_far.letters.size

  claim if spells(chars, meant) { fits(so_far, chars[at]) }

  if not spells(chars, meant) { return }
  last = so_far.letters.size - 1
  prove chars == chars[..at] + chars[at..]
  prove letter_of(chars[0]) is not none and at > 0
  prove less_marks(chars[..at + 1]).size == last + 1
  parts_stay(chars, at + 1, last)
  parts_stay(chars, at, so_far.tone_at)
  prove is_marked_by(meant.letters[last].sign, meant.tone_on(last), parts_of(chars, last))
  prove is_marked_by(so_far.letters[last].sign, so_far.tone_on(last), parts_of(chars[..at], last))
  prove so_far.tone == :level or meant.tone_on(so_far.tone_at) == so_far.tone
  prove if sign_of(chars[at]) is some(sign) { meant.letters[last].sign == sign }
}

proof fn parts_stay(chars: [Char], size: Int, at: Int) {
  require 0 <= size <= chars.size

  claim every c in parts_of(chars[..size], at) { parts_of(chars, at).has(c) }

  if size < chars.size { parts_stay(chars[..chars.size - 1], size, at) }
}

proof fn bases_match(start: [Letter], all: [Letter]) {
  require is_latin(start) and is_latin(all)
  require start.map(letter => letter.bare()).is_prefix_of(all.map(letter => letter.bare()))

  claim every at, letter in start {
    letter.base == all[at].base and letter.is_capital == all[at].is_capital
  }
}
