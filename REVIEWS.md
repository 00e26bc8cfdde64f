# Reviews

## 9 January 2027, at dc338a6

I read the code, and drove the built page in Chromium. I tried leaving lines out with edits, Undo and a
second tab, two editors at once, Back between editors, five Deletes in a row, full storage, and saved
recipes cut short. I took a word through all four reviews, and then set the clock back. I typed odd
lines (emoji, digits in words, capitals, other scripts, markup, odd tone positions) as pasted,
decomposed, in Telex and in VNI. With 500 recipes of 30 lines the page opens in about 5 s, and a recipe
of 3,000 lines is usable. I didn't try a real Vietnamese keyboard or another browser.

### Bugs, worst first

In each, the recipes named are the only ones.

**1. A left-out sentence is drilled again after an edit to another sentence of its paragraph.**

- Input: paste this as one paragraph, and leave out line 2, the hurried sentence.

      Đổ nước vào nồi rồi đun tới khi sôi. Con nho bo it duong thoi nhé, dung bo nhieu.

  Then edit the recipe, add ` Ăn nóng.` at the end, and save.
- Right answer: the hurried sentence is still left out, since she didn't touch it. The ticket and
  README.md say that the choice lasts through an edit that leaves the line's text alone.
- What it did: no line says "Left out", and nothing says that the choice was dropped. The next round
  asks `Con nho bo it duong thoi nhe, dung bo nhieu. An nong.`, and marks her *nhớ* wrong, which is what
  the ticket set out to stop. Taking `Ăn nóng.` away again doesn't bring the choice back.
- An edit before the sentence does it too. Leave out the second sentence of
  `Thêm chút muối. Con nho bo it duong thoi nhé, dung bo nhieu.`, and delete `chút`.

**2. A blank line that holds an invisible character changes what's asked.** Text that's copied from the
web can have such lines. Here `<ZW>` is a line with only a zero-width space, U+200B.

- Input: paste two recipes, both named "Chè". One is `Cho dừa vào nồi rồi nấu thêm năm phút` and then
  `<ZW>`. The other is `<ZW>` and then `Cho dứa vào nồi rồi nấu thêm năm phút`.
- Right answer: the second is refused as too little to recognize, as it is without the `<ZW>` lines.
  SPEC.md says that a line is never asked without enough words to recognize it, and README.md that
  invisible characters make no difference, and that two cards which look alike have one answer.
- What it did: both are saved and asked. Each card shows just "Chè" and
  `Cho dua vao noi roi nau them nam phut`. *dừa* is right on one, and on the other it's wrong and a mix-up.
- With one recipe: the eight lines `Tỏi`, `Ớt`, `Gừng`, `Sả`, `Hành`, `Nghệ`, `Riềng` and `Tiêu` give
  "8 lines to restore" with empty lines between them, but are refused with `<ZW>` lines between them.
  And on a recipe's page, each `<ZW>` is an empty row with "No marks to restore" and "Leave out".

### For the owner to decide

I saw each of these. They may be deliberate, and README.md gives the first four.

- **Should a left-out line block its own correction?** Leave out the hurried line of the ticket's
  "Canh", and paste a copy of the recipe with that line corrected. The corrected line is never asked.
  It says "Too little around it to ask", though it and its neighbors have 29 words.
- **Should leaving out one line stop another?** With `Thêm muối` and the hurried line, leaving out the
  second stops the first being asked. The ticket says that its card "just does without it".
- **Should a recipe with every line left out deal a card?** Its practice address deals a mix-up that's
  due from another recipe. The ticket's case 8, which has only one recipe, says that it deals none.
- **May run-together syllables show an answer?** In `Pha càphê cho đậm rồi đổ cà phê vào ly sữa`,
  *càphê* keeps its marks on the line's card and on the review card for *cà*.
- **May a pair's card show the answer to the next card?** In the sample Canh chua cá, write *cà* for *cá*
  on the first card, and skip the second. The pair's card shows `Một vắt me, một nắm giá` with its marks,
  and that line is the next card.
- **Should a slip that's no mix-up bring a pair back?** Sort out *dừa* and *dứa*, and then write *dựa*,
  which is in no recipe, on their card. The pair is due again, with two to go.
- **Should a word that isn't asked be accepted in Telex or VNI?** For
  `Cho pâté và bơ vào bánh mì rồi ăn nóng`, typing `Cho paates vaf…` is refused with "“paates” doesn’t
  have the letters of “va”". It isn't scored, and omitting *pâté* works, but the message doesn't say so.
