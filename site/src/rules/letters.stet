// The marks of written Vietnamese. A letter may have a sign, which makes it another letter of the
// alphabet, as in â or đ. A syllable has a tone as well, which is written on one of its vowels.
import unicode
import ./invisible { is_zero_width_or_filler }

// `accent` is the combining character that writes the tone.
pub table Tone | label: Str | title: Str | accent: Str {
  level        | "level"    | "ngang"    | ""
  rising       | "rising"   | "sắc"      | "\u{301}"
  falling      | "falling"  | "huyền"    | "\u{300}"
  dipping      | "dipping"  | "hỏi"      | "\u{309}"
  broken       | "broken"   | "ngã"      | "\u{303}"
  heavy        | "heavy"    | "nặng"     | "\u{323}"
}

// The hat, the breve and the horn are vowel shapes, and the bar crosses a d. Unicode doesn't build
// đ from parts, so the bar has no accent.
pub table Sign | accent: Str {
  plain        | ""
  hat          | "\u{302}"
  breve        | "\u{306}"
  horn         | "\u{31b}"
  bar          | ""
}

pub table can_take(base: Char, sign: Sign) -> Bool {
  _                 | :plain => true
  'a'               | :breve => true
  'a' or 'e' or 'o' | :hat   => true
  'o' or 'u'        | :horn  => true
  'd'               | :bar   => true
  _                 | _      => false
}

// `base` is what's left of the letter when it's bare, in lowercase.
pub data Letter { base: Char, sign: Sign = :plain, is_capital: Bool = false }
  where can_take(base, sign)

pub fn Letter.is_vowel(self) -> Bool { @base is 'a' | 'e' | 'i' | 'o' | 'u' | 'y' }

pub fn Letter.can_be_shaped(self) -> Bool { @base is 'a' | 'e' | 'o' | 'u' }

pub fn Letter.can_be_crossed(self) -> Bool { @base == 'd' }

// The signs to choose from for this letter, beginning with none.
pub fn Letter.signs(self) -> List<Sign> {
  claim every sign: Sign { result.has(sign) == can_take(@base, sign) }

  [Sign.plain, :breve, :hat, :horn, :bar].filter(sign => can_take(@base, sign))
}

pub fn Letter.bare(self) -> Char {
  if @is_capital { @base.upper_ascii() } else { @base }
}

// The letter as one character, with `tone` on it.
pub fn Letter.written(self, tone: Tone = :level) -> Text {
  if @sign == :plain and tone == :level { return "{@bare()}" }
  cased = if @sign != :bar { @bare() } else if @is_capital { 'Đ' } else { 'đ' }
  unicode.nfc("{cased}{@sign.accent}{tone.accent}")
}

// Unicode calls º and ℹ letters, but in a recipe they're a degree sign and an emoji. A filler that
// can't be seen isn't one either.
pub fn is_letter(c: Char) -> Bool {
  unicode.is_letter(c) and c is not ('º' | 'ℹ') and not is_zero_width_or_filler(c)
}

expect Letter { base: 'o', sign: :horn }.written(tone: :heavy) == "ợ"
expect Letter { base: 'd', sign: :bar, is_capital: true }.written() == "Đ"
expect Letter { base: 'a' }.signs() == [:plain, :breve, :hat]
