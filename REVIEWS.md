# Reviews

## 2027-01-09, of 343dc8c

I read all of the rules and screens, and used the page in Chromium. I tried odd spans, codes and scripts in lists and texts, duplicates, two tabs, a frozen tab, Back from another site, full storage, and replacing the register and getting it back.

These were fine: ten real fonts had the same character counts as fontconfig gives. With Korean (11,172 letters), Chinese (20,992) and seven styles of 7,103 characters, no step took over 1.5 s. A frozen tab, and one that came Back, kept the other tab's work. Duplicate fits a phone, a double click on Save adds one style, and a failing promise takes away the green tick.

### Bugs, worst first

Each starts from the sample, and was seen in Chromium.

**1. After a save fails for lack of room, Undo in that tab erases what another tab has saved since.**

- Input: in tab A, add a family with the style `U+0020-007E U+3400-9FFF U+AC00-D7A3`. Duplicate it until "Your changes couldn't be saved on this device" shows, which was the 33rd time. In tab B, open Marlin Grotesk's Readers, and record Polish in Regular as "It needs work". That's saved: after a reload, Polish is "Not in every style." In tab A, press Undo, to take back the duplicate that didn't fit.
- Right: the rejection stays, or someone is warned first. README.md says that a rejection stands until it's removed or replaced, and when there's room, another tab's save turns Undo off so that it can't erase that work.
- Did: the rejection is gone from both tabs and from storage, and Marlin's answer for Polish is "Yes." again. Neither tab warns, A's notice goes, and B can't undo it.

**2. Starting over says that Undo can bring everything back, but any save in another tab ends that for good.**

- Input: add a family, and open a second tab. In the first, choose Backups, "With no families". It says "Undo can bring back what's here now, until you close or reload this tab." Choose Replace. In the second tab, rename Danish. Go back to the first.
- Right: the families can be brought back, since that tab wasn't closed or reloaded, or else the question doesn't promise it. README.md also says that the last 50 steps can be undone, with no exception.
- Did: Undo is disabled, with no notice. The second tab can undo only its rename, so all four families are lost. Opening a backup makes the same promise.

**3. A character that Unicode rewrites isn't matched with itself, which gives a wrong "No." or a wrong "Yes."**

- Input: paste `U+09A1 U+09A2 U+09AF U+09DC U+09DD U+09DF` as a new family's only style, and as a new language. The last three are the everyday Bengali letters ড়, ঢ় and য়.
- Right: "Yes." By rule 2, a letter that has its own character needs no positioning.
- Did: "No.", with "Missing ড় ঢ় য়." What to add asks for an accent to be drawn, and for all three to be positioned.
- Enquiries have it too. A style with `0-9 U+2126` gets "No." for the text `10 Ω`, typed with that very ohm sign. The other way round, a style with just `U+795E U+7530` gets "Yes." for a Japanese name typed as U+FA19 U+7530. It lacks U+FA19, an older form of U+795E that names still use.

**4. The Greek alphabet, written as spans, asks for a character that doesn't exist.**

- Input: add a language whose letters are `Α-Ω α-ω`, in Greek. Ask whether Marlin Grotesk, which supports the sample's Greek, covers it.
- Right: "Yes.", or else the list is refused. Unicode has no character at U+03A2, between Ρ and Σ.
- Did: the form counts "50 letters", where there are 49. The answer is "No.", with "Missing U+03A2.", and What to add ranks "Draw U+03A2".

**5. In a language, an accent on a private-use letter counts without being positioned.**

- Input: add a language with `a`, and U+E000 typed with U+0301 straight after it. Add a family whose style has `a-z U+E000 U+0301`, and position nothing.
- Right: "No.", by the spec's rule on separate accents. An enquiry with the same text does get "No."
- Did: the form counts "3 letters", and the answer is "Yes.", with "Has every letter."

### For the owner to decide

I saw each of these. They may be deliberate, but could hurt someone.

- **A duplicate doesn't support the same languages straight away,** as the ticket asks. This is the question at the top of README.md. Duplicating Marlin's Italic with the form as it opens breaks the Bulgarian and Polish claims, after a second yes.
- **A customer is told of a rejection that never happened.** After that duplicate, the reply for Serbian says "Italic copy: A native reader turned it down on 2026-07-09.", which is before the style existed.
- **Ctrl+Z takes back a saved step without saying which.** Add a style, pick ½ under Characters, and press Ctrl+Z to unpick it. The ½ stays picked, and the new style goes. Pressing Delete then clears Redo, so the style is lost.
- **A span with spaces is three characters.** A language typed as `а - я` needs only а, я and a dash, so a style with just those gets "Yes." Only the count of "3 letters" shows it.
- **Short glyph names are read as their spelling,** as README.md warns. A style pasted as `at ae a.ss01` gets seven characters, and neither @ nor æ.
- **An open form goes without a question if another tab deletes its subject.** An enquiry's unsaved text was lost that way, and Undo in the other tab didn't bring the form back.
