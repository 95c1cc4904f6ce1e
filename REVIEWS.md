# Reviews

## 2027-01-09, at f269fda

**No bug was found.** All of this was tried on the released site, in Chromium.

- About 1,300 random games of up to 16 sections, against a model written for this review: verdicts,
  the map, scores, a fix's retests, duplicating and its Undo. Their 2,700 plans were the shortest by
  brute force, and had the right order, essential fixes, retests and verdicts.
- Double clicks, 6,500 random presses in two tabs, a frozen tab, Back to a cached page, a killed
  browser, a full storage, and replacing the register and getting it back.
- Files that were empty, cut short, doubled or edited by hand, opened by mouse, keys, touch and drop.
  Markup, emoji and right-to-left text in a name, and the report that they gave.
- Tabbing through the four kinds of record's forms, in windows from 1280 by 800 down to 640 by 400.
- Games of 150 sections, where Fixes took up to 2.1 seconds, and one of 300, where it took 3.6.

### For the owner to decide

None of these breaks a written rule, but each could hurt a user. The worst is first, and each starts
from the sample unless it gives a game.

1. **Taking off the limit that stopped a setup gives "Can finish" with no retest.** Duplicate Low
   dexterity, take off Quick reactions, and save. Keeper's duel is Passable for the copy, though its
   tester was stopped there by "Half a second to parry". Mark First light as tested, and it's
   "Can finish". Editing the setup, or changing that barrier's demand, also leaves the duel Passable,
   and a later fix then takes no test. Should these call for a retest, as a fix does?
2. **A plan doesn't list the tests that it takes from other setups.** Title leads to Hall, which
   leads to End and to Side, and Side leads to End. Hall → End has a Hearing barrier, and Side has two
   of Two hands. Deaf can't meet Hearing, Both can meet neither, and everything is tested. Both's plan
   is the Hearing barrier, with a retest for Both alone, and Deaf "Needs no fixes". Making that fix
   drops Deaf from "Can finish" to "Not confirmed", which the page says only afterward, as a retest.
3. **Enter in a picker takes the first match, and not the exact name.** Add a section "Harbor". In
   Title screen's "Leads to", type Harbor and press Enter: it adds Harbor town. That shows in the
   field, but a wrong connection is trusted once it's saved (see 7).
4. **Undoing a slip by hand can cost tests.** Untick "The game starts here" on Title screen, save,
   tick it again and save. The game is as it was, but four setups have each lost a test, since their
   settings came back into reach. The page names them.
5. **When two tabs change the same field, the earlier text is lost unannounced.** Edit one barrier's
   notes in both, and save both. Neither tab says anything.
6. **A long name's copy can't be lightly edited.** Duplicate a setup with a name of 98 characters,
   and delete one from the name that's offered. Save is refused until it's down to 100.

You've already ruled on these two, and they're as README.md says:

7. **A new connection is trusted.** Add Title screen → First light, and One-handed goes from
   "Can't finish" to "Can finish".
8. **A setting at a dead end counts.** Title leads to Boss and on to End, and also to a section with
   no way out, which has the only setting for Boss's barrier. With all of it tested, that's
   "Can finish".

Seen only when a script makes the clicks, by `element.click()`: choosing a file to open over one's
own register fails with "This page changed before you could answer". Nothing is lost. It's worth
trying with a real screen reader or voice control, which this review didn't have.

## 2027-01-09, at 16f1d32

**Three bugs were found,** all in how things are shown. No verdict, score or plan was wrong, and no
data was lost. This looked where the review above didn't, on the released site, in Chromium.

- 1,100 random games of 18 to 45 sections and 21 to 60 barriers. Their 4,200 plans were all enough,
  and the shortest by an exact solver written for this review. None reached the search's limit.
- 850 random edits and deletions through the four kinds of record's forms, against a model, with
  their retests. Each was then undone and redone, and 300 screens were compared with a fresh tab's.
- The tables' search, sorting, pages and filters, with odd names, and as their rows went away.
- Pickers, an input method, a held Enter, Ctrl+Z inside a form, 200 undos, Back with a form open,
  blocked storage, the site in a subfolder, and odd names for downloads.
- Where the map's tokens land, forced colors, tiny windows, and the report in Markdown renderers.
- Games with 2,450 connections, 1,000 barriers or 50 setups. No press took over 2.3 seconds.

### Bugs

1. **The report breaks web addresses in notes.** In the sample, set the notes of "Half a second to
   parry" to `Clip: https://example.com/clips/duel_parry?v=2&t=30#end`, and download a report.
   - It should give that address, since the report is how a tester's evidence reaches whoever makes
     the fix. Its own test says that a viewer shows notes as they were typed.
   - The file has `https://example.com/clips/duel\_parry?v=2\&t=30\#end`, so the address can't be
     copied from the text. Both renderers that were tried link to somewhere else. `marked` shows the
     backslashes, and links to `…/clips/duel%5C_parry?v=2%5C&t=30%5C#end`. `rsc.io/markdown`, with
     GitHub's autolinks on, links to just `…/clips/duel`. With them off, its text is right.
2. **The map can show "Worked around" on a connection that's barred.** Title leads to Forest and to
   Desert, each of those leads to Castle and to Mine, and both of those lead to End. Add them in
   that order. Forest → Mine has the Hearing barrier "Echo door", with no setting. Desert → Castle
   has the Hearing barrier "Spoken password", with a setting in Title. The one setup can't meet
   Hearing, and has tested everything.
   - The map should show two tokens: "Barrier in the way" for Echo door, as the findings beside it
     say, and "Worked around" for Spoken password.
   - Both are drawn at just the same point, where the wires cross. So the barred wire carries a
     green "Worked around" token, with only the red one's corners showing behind it, and the pointer
     finds only Spoken password. The wire's color and the findings are right.
   - In 38 of the 1,100 random games, one token all but covered another.
3. **At high zoom, a preview covers the page.** Use a window of 320 by 256, which is 1280 by 1024 at
   400%. In the sample, press "Preview plan" under "All together", and go to Trace.
   - The previewed map and verdicts should be readable, as they are at that size with no preview.
   - The banner fills all the room between the header and the bottom bar, and stays there as the
     page scrolls. Tab moves through the setups and the sections unseen, and "End preview" is under
     the bottom bar until the page's very end. Previewing just one fix leaves a strip of 11 pixels.

### For the owner to decide

1. **Save can be out of sight in a very short window.** At 320 by 200, which is 1280 by 800 at 400%,
   duplicate One-handed and tick Hearing. The warning pushes Save and Cancel out of view until the
   dialog is scrolled. README.md says that they stay in view, and they do at 320 by 256.
2. **The testing grid loses its section names.** With 12 setups at 1280 by 800, scroll to the last
   one. The names scroll away too, so it's easy to tick the wrong section as tested.
3. **One Backspace too many in a picker removes its last pick.** In Harbor town's "Leads to", type
   two letters and press Backspace three times: Sea caves goes. That shows in the field, but the
   form warns only if the connection has a barrier.
4. **A game with a very long name can't be downloaded.** With 80 Chinese or Japanese characters,
   which the form allows, neither download gives a file on Linux, and the page says nothing. With 76,
   only the report fails.

Not tried: other browsers, a real phone, a screen reader, or GitHub's own renderer. Zoom was tried by
making the window smaller.
