# Reviews

Nothing here is open. Bugs 1 to 5 are fixed, and the owner has settled all thirteen questions, which
README.md gives under Limits.

## 9 January 2027, at dc338a6

I read the code, and drove the built page in Chromium. I tried leaving lines out with edits, Undo and a
second tab, two editors at once, Back between editors, five Deletes in a row, full storage, and saved
recipes cut short. I took a word through all four reviews, and then set the clock back. I typed odd
lines (emoji, digits in words, capitals, other scripts, markup, odd tone positions) as pasted,
decomposed, in Telex and in VNI. With 500 recipes of 30 lines the page opens in about 5 s, and a recipe
of 3,000 lines is usable. I didn't try a real Vietnamese keyboard or another browser.

### Bugs, worst first

In each, the recipes named are the only ones.

**1. A left-out sentence is drilled again after an edit to another sentence of its paragraph.**

- Input: paste this as one paragraph, and leave out line 2, the hurried sentence.

      Đổ nước vào nồi rồi đun tới khi sôi. Con nho bo it duong thoi nhé, dung bo nhieu.

  Then edit the recipe, add ` Ăn nóng.` at the end, and save.
- Right answer: the hurried sentence is still left out, since she didn't touch it. The ticket and
  README.md say that the choice lasts through an edit that leaves the line's text alone.
- What it did: no line says "Left out", and nothing says that the choice was dropped. The next round
  asks `Con nho bo it duong thoi nhe, dung bo nhieu. An nong.`, and marks her *nhớ* wrong, which is what
  the ticket set out to stop. Taking `Ăn nóng.` away again doesn't bring the choice back.
- An edit before the sentence does it too. Leave out the second sentence of
  `Thêm chút muối. Con nho bo it duong thoi nhé, dung bo nhieu.`, and delete `chút`.

**2. A blank line that holds an invisible character changes what's asked.** Text that's copied from the
web can have such lines. Here `<ZW>` is a line with only a zero-width space, U+200B.

- Input: paste two recipes, both named "Chè". One is `Cho dừa vào nồi rồi nấu thêm năm phút` and then
  `<ZW>`. The other is `<ZW>` and then `Cho dứa vào nồi rồi nấu thêm năm phút`.
- Right answer: the second is refused as too little to recognize, as it is without the `<ZW>` lines.
  SPEC.md says that a line is never asked without enough words to recognize it, and README.md that
  invisible characters make no difference, and that two cards which look alike have one answer.
- What it did: both are saved and asked. Each card shows just "Chè" and
  `Cho dua vao noi roi nau them nam phut`. *dừa* is right on one, and on the other it's wrong and a mix-up.
- With one recipe: the eight lines `Tỏi`, `Ớt`, `Gừng`, `Sả`, `Hành`, `Nghệ`, `Riềng` and `Tiêu` give
  "8 lines to restore" with empty lines between them, but are refused with `<ZW>` lines between them.
  And on a recipe's page, each `<ZW>` is an empty row with "No marks to restore" and "Leave out".

### For the owner to decide

I saw each of these. They may be deliberate, and README.md gives the first four.

- **Should a left-out line block its own correction?** Leave out the hurried line of the ticket's
  "Canh", and paste a copy of the recipe with that line corrected. The corrected line is never asked.
  It says "Too little around it to ask", though it and its neighbors have 29 words.
- **Should leaving out one line stop another?** With `Thêm muối` and the hurried line, leaving out the
  second stops the first being asked. The ticket says that its card "just does without it".
- **Should a recipe with every line left out deal a card?** Its practice address deals a mix-up that's
  due from another recipe. The ticket's case 8, which has only one recipe, says that it deals none.
- **May run-together syllables show an answer?** In `Pha càphê cho đậm rồi đổ cà phê vào ly sữa`,
  *càphê* keeps its marks on the line's card and on the review card for *cà*.
- **May a pair's card show the answer to the next card?** In the sample Canh chua cá, write *cà* for *cá*
  on the first card, and skip the second. The pair's card shows `Một vắt me, một nắm giá` with its marks,
  and that line is the next card.
- **Should a slip that's no mix-up bring a pair back?** Sort out *dừa* and *dứa*, and then write *dựa*,
  which is in no recipe, on their card. The pair is due again, with two to go.
- **Should a word that isn't asked be accepted in Telex or VNI?** For
  `Cho pâté và bơ vào bánh mì rồi ăn nóng`, typing `Cho paates vaf…` is refused with "“paates” doesn’t
  have the letters of “va”". It isn't scored, and omitting *pâté* works, but the message doesn't say so.

## 9 January 2027, second review, at 92ba119

I read the code, and drove the released site in Chromium, where the review above hadn't looked. I tried
touch and double taps, phone sizes, dark and high-contrast colors, composing with an input method, Caps
Lock and other keyboard layouts, and the Keys dialog. I tried six time zones, in five languages, near
midnight and changes of the clocks. I tried blocked storage, a killed browser, going offline, Back to a
stale page, Undo after a round, and 1,500 random steps, which raised no error. I pasted the same recipe
twice, tables, numbered steps and broken Unicode, and a paragraph of 25,000 words saves in a second.
The devices and keyboards were emulated, and I didn't try a screen reader or another browser.

### Bugs, worst first

They're numbered on from those above, which are still open. In 3 and 4, the recipes named are the only ones.

**3. A fully marked recipe is refused as too short, if a hurried copy of it was saved first.**

- Input: save this as "Canh". It gives "1 line to restore, and 2 that won’t be asked."

      Do nuoc vao noi roi dun toi khi soi
      Tha thit bo vao noi, nho vot bot cho ky
      Nem muoi va duong cho vua an nhé

  Then paste her mother's proper version as a new recipe, and press Save.

      Đổ nước vào nồi rồi đun tới khi sôi
      Thả thịt bò vào nồi, nhớ vớt bọt cho kỹ
      Nêm muối và đường cho vừa ăn nhé

- Right answer: it's saved, and at least its first two lines are asked. Their hurried copies have no
  marks and are never asked, so they have no other answer to be confused with. If the owner wants even
  those to block a line, as the proved rule in README.md has it, the page has to give that as its reason.
- What it did: it won't save, and says "That’s too little to recognize once it’s bare. A line needs 8
  words, counting those around it." The recipe has 27 words, and nothing points to the other recipe.
  Leaving out the hurried copy's one asked line doesn't help.
- In the other order, a working recipe stops with no warning. Save the proper version, and miss *nước*.
  Then save the hurried one, under a first line of `Con ơi, mẹ gửi lại công thức nấu canh nè`. The proper
  one goes from three lines to "0 of 0 lines restored", and *nước* leaves the review. A new name for it is
  then refused with the same message.

**4. An *ì* or *í* that's encoded as a dotless i and an accent isn't read as that letter.** Text that's
copied from a PDF can have these. Here `<ì>` is U+0131 U+0300, and `<í>` is U+0131 U+0301.

- Input: paste `Luộc m<ì> cho ch<í>n rồi vớt mì ra tô`, and practice it. On screen, the first *mì* looks
  just like the second.
- Right answer: the card is `Luoc mi cho chin roi vot mi ra to`, with nine blanks. SPEC.md says that the
  same accented letter is accepted however it was encoded. README.md says that no syllable with marks is
  passed over as a foreign word, and it reads other stand-ins, such as Ð and ǎ.
- What it did: the card is `Luoc mì cho chín roi vot mi ra to`. Those two words keep their marks and
  aren't asked, and the first shows the answer to the blank *mi*. Typing the line correctly, as
  `Luộc mì cho chín rồi vớt mì ra tô`, is refused with "“mì” doesn’t have the letters of “cho”".
- An answer has the same fault. For a recipe with the usual *mì*, `m<ì>` is refused with "“mì” doesn’t
  have the letters of “mi”".

**5. With high-contrast colors, the word that she's marking can hardly be read.**

- Input: turn on forced colors, as Windows' contrast themes do. I emulated `forced-colors: active`. Open
  the sample Phở bò's practice, on "Tap the marks".
- Right answer: the current word is as readable as the others, since it's the one that she has to look at.
- What it did: in the light theme it's white on pale yellow, a contrast of about 1.2 to 1. In the dark
  one it's black on dark brown, about 2 to 1. The other words, and "Type it", are readable.

### For the owner to decide

I saw each of these, and they may be deliberate.

- **Should a crash lose her last cards?** I killed the browser 20 s after a right card, and the line was
  no longer restored, with no notice. After 75 s it was kept. The pasted recipe was kept both times.
- **Should "Practice early" reach every waiting word?** With ten waiting, three rounds in a row, all
  right, dealt the same eight words. The other two never came up.
- **Should changing tabs drop what she typed after a typo?** Type `Đổ nước vaog nồi rồi đun tới khi sôi`,
  go to "Tap the marks", mend *vào*, and go back. The field has `Đổ nước vào noi roi dun toi khi soi`.
- **Is a no-break space the same text as a space?** Of two lines that differ only in that, leaving out
  one leaves the other asked, though they look the same.
- **Should a round ask one line twice?** A recipe that repeats `Đảo đều tay cho tới khi hành thơm lên`
  has it dealt twice in one round, though one right answer restores both.
- **Should tapping work on a phone that's held sideways?** At 667 by 331, she has to scroll down to the
  tones, and choosing one scrolls back up to the line.
