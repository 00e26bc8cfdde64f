// What the proofs need to know about the ways that Unicode has of writing the same text.
import unicode
import unicode/forms

// Whether Unicode calls these the same text, as it does ế and an e followed by a hat and an acute.
pub spec fn are_equivalent(a: Str, b: Str) -> Bool {
  forms.are_equivalent(:nfd, utf8_chars(a), utf8_chars(b))
}

pub proof fn equivalent_texts_decompose_alike(a: Str, b: Str) {
  require are_equivalent(a, b)

  claim unicode.nfd(a) == unicode.nfd(b)

  // They have the same characters, and characters have only one UTF-8.
  forms.form_matches_spec(:nfd, a)
  forms.form_matches_spec(:nfd, b)
  unicode.utf8_round_trips_text(unicode.nfd(a))
  unicode.utf8_round_trips_text(unicode.nfd(b))
}

pub proof fn equivalent_texts_compose_alike(a: Str, b: Str) {
  require are_equivalent(a, b)

  claim unicode.nfc(a) == unicode.nfc(b)

  // The same again, since equivalent texts also have one composed form.
  forms.form_matches_spec(:nfc, a)
  forms.form_matches_spec(:nfc, b)
  forms.same_form_iff_equivalent(:nfc, a, b)
  unicode.utf8_round_trips_text(unicode.nfc(a))
  unicode.utf8_round_trips_text(unicode.nfc(b))
}

// So the composed text that's drawn and marked is the one that she pasted.
pub proof fn composing_keeps_a_text(text: Str) {
  claim are_equivalent(unicode.nfc(text), text)

  forms.form_matches_spec(:nfc, text)
  forms.form_is_idempotent(:nfc, text)
  forms.same_form_iff_equivalent(:nfc, unicode.nfc(text), text)
}
