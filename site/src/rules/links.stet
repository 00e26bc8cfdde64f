// Says what a link is. Text can't always settle that, so there's one fixed rule.
import unicode
import ./invisible { without_zero_width }
import ./letters { is_letter }
import ./reading { canonical }

const domains = [".com", ".net", ".org", ".vn"]

// `run` is all that's between one white space and the next.
pub fn is_link(run: Str) -> Bool {
  if not run.has('.') and not run.has(':') { return false }
  seen = without_zero_width(run)
  seen.contains("://") or seen.contains("www.") or domains.any(domain => has_domain(seen, domain))
}

// With a letter straight after, it's the start of a word, such as the "comté" of "bơ.comté".
fn has_domain(run: Str, domain: Str) -> Bool {
  run.split_text(domain)
    .list()[1..]
    .any(rest => not (rest.char_list().first().map(is_letter) else false))
}

// What a typed link is known by. Capitals and punctuation are never marked, in a link or out of
// one.
pub fn link_key(link: Str) -> List<Char> {
  unicode.lower(canonical(link)).char_list().filter(c => is_letter(c) or c.is_digit())
}
