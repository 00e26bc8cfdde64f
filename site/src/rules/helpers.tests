import time
import unicode
import ./cards { Card, Topic }
import ./collection { Collection }
import ./letters { Tone }
import ./marking { Answer }
import ./reading { read_syllable }
import ./recipes { Recipe }
import ./review { Day }
import ./syllable { Syllable }

pub fn word(text: Str) -> Syllable { read_syllable(text) else panic("not a syllable") }

// A day of March 2027, which runs on into April.
pub fn march(day: Int) -> Day {
  time.Date { year: 2027, month: 3, day: 1 }.day_number() + day - 1
}

// A collection of recipes with these texts, whose ids and titles are "1", "2" and so on. Each
// leaves out any of the `left_out` lines that it has.
pub fn collection_of(texts: [Str], left_out: [Text] = []) -> Collection {
  Collection.of(List.filled_by(texts.size, at => Recipe {
    id: "{at + 1}",
    title: "{at + 1}",
    text: texts[at],
    left_out,
  }))
}

// The card for the first recipe's first line that can be asked.
pub fn first_card(collection: Collection, topic: Topic = :line) -> Card {
  Card(topic, [collection.passage(collection.asked[0][0])])
}

// The card with every blank right, except that each pair's first word is written as its second.
pub fn answered(take card: Card, slips: [(Str, Str)] = []) -> Card {
  for at, dealt in card.answers() {
    slip = slips.first_where(((original, _)) => original == dealt.original.spelling())
    card.write(at, if slip is some((_, given)) { word(given) } else { dealt.original })
  }

  card
}

pub fn answer(original: Str, given: Str) -> Answer {
  Answer { original: word(original), given: word(given) }
}

// The rhymes of Vietnamese, each with the rising tone where a dictionary puts it.
const rhymes = """
  á ác ách ái ám án áng ánh áo áp át áu áy ắc ắm ắn ắng ắp ắt ấc ấm ấn ấng ấp ất ấu ấy
  é éc ém én éng éo ép ét ế ếch ếm ến ếnh ếp ết ếu
  í ía ích ím ín ính íp ít íu iếc iếm iến iếng iếp iết iếu ý yếm yến yết yếu
  ó óc ói óm ón óng óp ót oóc oóng ố ốc ối ốm ốn ống ốp ốt ớ ới ớm ớn ớp ớt
  óa oác oách oái oám oán oáng oánh oáo oáp oát oáy oắc oắm oắn oắng oắt óe oén oéo oét
  ú úa úc úi úm ún úng úp út uấn uấng uất uấy uế uếch uếnh uốc uối uốm uốn uống uốt uớ
  úy uýa uých uýn uýnh uýp uýt uýu uyến uyết
  ứ ứa ức ứi ứm ứng ứt ứu ướ ước ưới ướm ướn ướng ướp ướt ướu
  """

const consonants = "b c ch d đ g gh gi h k kh l m n ng ngh nh p ph qu r s t th tr v x"

// Each rhyme in each tone, alone and after each consonant. It's written out without the page's
// code.
pub fn all_syllables() -> List<Text> {
  var syllables = List<Text>()
  for rhyme in rhymes.words() {
    parts = unicode.nfd(rhyme)
    for onset in [""][..] + consonants.words().list() {
      // The u of qu and the i of gi aren't written twice, and gi has a rule of its own before ê.
      if onset == "qu" and parts[0] is 'u' | 'o' and rhyme != "ốc" { continue }
      if onset == "gi" and parts[0] is 'i' | 'y' or onset == "g" and parts[0] == 'i' { continue }
      for tone in Tone.all {
        syllables.push(unicode.nfc(onset + parts.replace("\u{301}", tone.accent)))
      }
    }
  }

  syllables
}
