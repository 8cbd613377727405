# Reviews

## 2027-01-08, at 6a1b95b

I found no way for a later tag to show except through a warning, and no bug in ordinary use. The two
bugs below both need a damaged save.

**What I tried,** on the built page in Chromium:

- 130 readers, against a model written apart from the code. Their bookmarks were mostly at the edges
  of tags, stretches, free episodes and runs, and one had all 69 warnings and 24 bookmarks. The
  lists, orders, counts, flags and heads-ups all agreed, as did the friend's lines at every episode.
- Double clicks, double taps and held keys, odd numbers, searches and addresses, Korean input, Back,
  reloading, two tabs, several Undos at once, full and blocked storage, and 20 odd or damaged saves.

I tried no other browser, and no screen reader.

### Bugs

1. **One wrong letter in a save can lose all her warnings, or her whole shelf, and she isn't told.**
   - Input: put this in localStorage under "reader", and open Find. It has "warnimgs" for "warnings".

         {"shelf":{"encore":{"episode":30,"opinion":"loved"}},"stances":[],"warnimgs":[["suicide","hide"]],"heads_ups":[],"min_free":0,"only_clear":false}

   - Right: the notice that part of her save couldn't be read. README.md says that she's told of a
     damaged save until her next change, which keeps the old text under "reader.unread".
   - Seen: no notice. Last Train on Line 2 and The Glass Heiress, which the undamaged save hides, are
     recommended with no flag. Her next change saves an empty list of warnings, and the old text is
     only under Stet's "reader.replaced". With "shelg" her shelf goes in the same way, and with
     "opinon" there's no notice either.
2. **The notice can say that her shelf and warnings are gone while they're still in use.**
   - Input: bookmark The King's Taster at 60, hide Death, and open My shelf. From another tab, set
     "reader" to `{oops`.
   - Right: a notice that agrees with the screen.
   - Seen: "…so your shelf is empty and your warnings are off", above her whole shelf with its flags.
     Her next change saves them all again, so nothing is lost.

### For the owner to decide

Each of these looks deliberate or could fairly be wanted, but could hurt a reader. I saw each one.

1. **Enter in the empty warnings' field turns on a warning for Romance,** after a click in the field
   or after erasing a typo, since that's first in the list. The King's Taster then says "Romance,
   somewhere in the run", which is past its opening. Should an empty field choose nothing?
2. **Looking for the very theme that she avoids stops her avoiding it, with no message.** Avoid
   Horror and then look for Horror, and Apartment 404 and The Dead of Hanyang are recommended.
   README.md says that avoiding wins a conflict, which holds only between different themes.
3. **Saving a bookmark at 0 drops her place and her opinion, with no question and no Undo.** A line
   under the field does say that it takes the series off her shelf. Remove has Undo.
4. **A typo of up to 20 episodes unseals tags unasked.** At 9 in The King's Taster, saving 29 for 19
   shows Murder.
5. **Avoiding Animal death while flagging Death still recommends My Landlord Is a Cat,** with only
   "Death, somewhere in the run". Find says "Whole runs are checked for Death."
6. **A save that's cut short by one character loses everything,** though every entry is still there.
   She's told.
7. **The friend's lines depart from the ticket so as not to spoil her.** With The King's Taster at 60
   and a friend at 55, the third line doesn't give the next surprise's episode. For a friend at 80,
   the first line leaves out the tag that she hasn't met.
