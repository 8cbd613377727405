# Reviews

## 2027-01-08, at 6a1b95b

I found no way for a later tag to show except through a warning, and no bug in ordinary use. The two
bugs below both need a damaged save.

**What I tried,** on the built page in Chromium:

- 130 readers, against a model written apart from the code. Their bookmarks were mostly at the edges
  of tags, stretches, free episodes and runs, and one had all 69 warnings and 24 bookmarks. The
  lists, orders, counts, flags and heads-ups all agreed, as did the friend's lines at every episode.
- Double clicks, double taps and held keys, odd numbers, searches and addresses, Korean input, Back,
  reloading, two tabs, several Undos at once, full and blocked storage, and 20 odd or damaged saves.

I tried no other browser, and no screen reader.

### Bugs

1. **One wrong letter in a save can lose all her warnings, or her whole shelf, and she isn't told.**
   - Input: put this in localStorage under "reader", and open Find. It has "warnimgs" for "warnings".

         {"shelf":{"encore":{"episode":30,"opinion":"loved"}},"stances":[],"warnimgs":[["suicide","hide"]],"heads_ups":[],"min_free":0,"only_clear":false}

   - Right: the notice that part of her save couldn't be read. README.md says that she's told of a
     damaged save until her next change, which keeps the old text under "reader.unread".
   - Seen: no notice. Last Train on Line 2 and The Glass Heiress, which the undamaged save hides, are
     recommended with no flag. Her next change saves an empty list of warnings, and the old text is
     only under Stet's "reader.replaced". With "shelg" her shelf goes in the same way, and with
     "opinon" there's no notice either.
2. **The notice can say that her shelf and warnings are gone while they're still in use.**
   - Input: bookmark The King's Taster at 60, hide Death, and open My shelf. From another tab, set
     "reader" to `{oops`.
   - Right: a notice that agrees with the screen.
   - Seen: "…so your shelf is empty and your warnings are off", above her whole shelf with its flags.
     Her next change saves them all again, so nothing is lost.

### For the owner to decide

Each of these looks deliberate or could fairly be wanted, but could hurt a reader. I saw each one.

1. **Enter in the empty warnings' field turns on a warning for Romance,** after a click in the field
   or after erasing a typo, since that's first in the list. The King's Taster then says "Romance,
   somewhere in the run", which is past its opening. Should an empty field choose nothing?
2. **Looking for the very theme that she avoids stops her avoiding it, with no message.** Avoid
   Horror and then look for Horror, and Apartment 404 and The Dead of Hanyang are recommended.
   README.md says that avoiding wins a conflict, which holds only between different themes.
3. **Saving a bookmark at 0 drops her place and her opinion, with no question and no Undo.** A line
   under the field does say that it takes the series off her shelf. Remove has Undo.
4. **A typo of up to 20 episodes unseals tags unasked.** At 9 in The King's Taster, saving 29 for 19
   shows Murder.
5. **Avoiding Animal death while flagging Death still recommends My Landlord Is a Cat,** with only
   "Death, somewhere in the run". Find says "Whole runs are checked for Death."
6. **A save that's cut short by one character loses everything,** though every entry is still there.
   She's told.
7. **The friend's lines depart from the ticket so as not to spoil her.** With The King's Taster at 60
   and a friend at 55, the third line doesn't give the next surprise's episode. For a friend at 80,
   the first line leaves out the tag that she hasn't met.

## 2027-01-08, second review, at 0e1c21a

The code hasn't changed since the review above, so its findings stand. I looked at how the page
behaves in the hand, and found one bug, which needs enlarged text. I too found no way for a later
tag to show unasked, and I lost no saved data.

**What I tried,** on the released page in Chromium, with mouse, touch and key events:

- About 1,200 random presses, at desktop and phone sizes. At 305 points along the way, the screen
  agreed with a freshly loaded one. No warning changed except by its own controls.
- Widths from 320 to 1280, phones on their side, enlarged text, dark mode and forced colors.
- The pickers, chips, theme tree and dialog by keyboard, rows that move under a repeated press, and
  swipes across sliders.
- Back and Forward between two series while a leap is being asked about, which README.md says isn't
  proved. The question closes and nothing is saved. Also returning to a cached page after another
  tab's change, and scripts that load slowly or fail.

Touch was emulated. I tried no real phone, no other browser and no screen reader.

### Bug

1. **With enlarged text on a phone, My shelf cuts off its buttons.**
   - Input: on a screen of 390 by 800, set the browser's font size to 32 pixels, which is twice the
     usual. Bookmark The King's Taster at 20, and open My shelf.
   - Right: each button can be read and pressed, since it has to say which episode it will unseal.
   - Seen: the first reads "I finished ep", with no number, and all but a few pixels of "Dropped it"
     are past the card's edge. Swiping doesn't bring them into view. At 24 pixels, "Dropped it" reads
     "Droppe". At both sizes, Find and the series' page are wider than the screen. At 20, it all fits.

### For the owner to decide

I saw each of these. They could fairly be wanted, but could hurt a reader.

1. **A theme that's typed but not entered looks as if it's on.** Type Horror in Avoiding, and press
   Tab. The field still reads "Horror", there's no message, and all 24 series are recommended. The
   warnings' field does the same with Infidelity, after Tab or a click elsewhere. Their hints suggest
   a list, as in "Horror, gore…", but entering one chooses nothing.
2. **A Death warning passes over stories about the dead,** since the tags are taken on trust, and
   Ghosts and Zombies aren't beneath Death. Hide Death, and the first card is Midnight Pojangmacha,
   which "serves the newly dead". With Death on Flag and a heads-up, The Dead of Hanyang has zombies
   and gore in its opening but says "No Death through episode 11", and passes "Only if the free
   episodes are clear".
3. **A new heads-up isn't announced to a screen reader.** With a heads-up for Death and The King's
   Taster at 19, press "I finished episode 20", on My shelf or the series' page. "Death coming by
   episode 30" is drawn, but no live region changes. The shelf's new tags are in one.
4. **"Clear filters" after a failed search also clears all that she avoids, with no Undo.** Avoid
   Horror and Death, flag Death, search for "zzz" and press it. Her 15 series become 24.
5. **In the theme tree, Tab goes to Romance's buttons, whichever row she's on.** Move to Death by
   keyboard, and press Tab twice and Enter. She's now avoiding Romance. Death's buttons come only
   after those of every row above it.
6. **On a phone, scrolling from the free episodes' slider sets it.** A swipe straight up that began
   on it scrolled the page, saved "40+" and left 3 series.
7. **A search for two themes can match a blurb,** which a search for one is kept from doing, lest it
   look like a twist. "School" doesn't find Plum Blossom Blade, but "School, Revenge" does, by its
   "fallen school". No such match in today's catalog is a real later tag.
