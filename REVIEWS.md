# Reviews

## 2027-01-09, at f269fda

**No bug was found.** All of this was tried on the released site, in Chromium.

- About 1,300 random games of up to 16 sections, against a model written for this review: verdicts,
  the map, scores, a fix's retests, duplicating and its Undo. Their 2,700 plans were the shortest by
  brute force, and had the right order, essential fixes, retests and verdicts.
- Double clicks, 6,500 random presses in two tabs, a frozen tab, Back to a cached page, a killed
  browser, a full storage, and replacing the register and getting it back.
- Files that were empty, cut short, doubled or edited by hand, opened by mouse, keys, touch and drop.
  Markup, emoji and right-to-left text in a name, and the report that they gave.
- Tabbing through the four kinds of record's forms, in windows from 1280 by 800 down to 640 by 400.
- Games of 150 sections, where Fixes took up to 2.1 seconds, and one of 300, where it took 3.6.

### For the owner to decide

None of these breaks a written rule, but each could hurt a user. The worst is first, and each starts
from the sample unless it gives a game.

1. **Taking off the limit that stopped a setup gives "Can finish" with no retest.** Duplicate Low
   dexterity, take off Quick reactions, and save. Keeper's duel is Passable for the copy, though its
   tester was stopped there by "Half a second to parry". Mark First light as tested, and it's
   "Can finish". Editing the setup, or changing that barrier's demand, also leaves the duel Passable,
   and a later fix then takes no test. Should these call for a retest, as a fix does?
2. **A plan doesn't list the tests that it takes from other setups.** Title leads to Hall, which
   leads to End and to Side, and Side leads to End. Hall → End has a Hearing barrier, and Side has two
   of Two hands. Deaf can't meet Hearing, Both can meet neither, and everything is tested. Both's plan
   is the Hearing barrier, with a retest for Both alone, and Deaf "Needs no fixes". Making that fix
   drops Deaf from "Can finish" to "Not confirmed", which the page says only afterward, as a retest.
3. **Enter in a picker takes the first match, and not the exact name.** Add a section "Harbor". In
   Title screen's "Leads to", type Harbor and press Enter: it adds Harbor town. That shows in the
   field, but a wrong connection is trusted once it's saved (see 7).
4. **Undoing a slip by hand can cost tests.** Untick "The game starts here" on Title screen, save,
   tick it again and save. The game is as it was, but four setups have each lost a test, since their
   settings came back into reach. The page names them.
5. **When two tabs change the same field, the earlier text is lost unannounced.** Edit one barrier's
   notes in both, and save both. Neither tab says anything.
6. **A long name's copy can't be lightly edited.** Duplicate a setup with a name of 98 characters,
   and delete one from the name that's offered. Save is refused until it's down to 100.

You've already ruled on these two, and they're as README.md says:

7. **A new connection is trusted.** Add Title screen → First light, and One-handed goes from
   "Can't finish" to "Can finish".
8. **A setting at a dead end counts.** Title leads to Boss and on to End, and also to a section with
   no way out, which has the only setting for Boss's barrier. With all of it tested, that's
   "Can finish".

Seen only when a script makes the clicks, by `element.click()`: choosing a file to open over one's
own register fails with "This page changed before you could answer". Nothing is lost. It's worth
trying with a real screen reader or voice control, which this review didn't have.
