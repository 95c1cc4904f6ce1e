# Game Access Barrier Register

This is a web page for people who test the accessibility of games. You record what you find as you
play, and it shows how far each kind of player can get, and which fix opens the most. It has no
server, so the register stays in your browser.

A register holds four kinds of record:

- A **section** is a part of the game, such as a level, a menu or an ending. One-way *connections*
  lead from one section to another.
- A **barrier** is something that some players can't get past, such as a spoken clue. It makes one of
  14 *demands*, such as hearing, and blocks a whole section or just one of its ways out.
- A **setting** is an option that gets around certain barriers, such as subtitles. It's switched on
  in certain sections.
- A **play setup** is a way of playing, such as one-handed. Its *limits* are the demands that
  it can't meet, so a new setup meets the known barriers at once.

## Start it

The page is written in Stet, and needs Node 22.15 or later to run.

    stet run --watch    # serves the page at http://127.0.0.1:8080
    stet release        # writes it to site/dist, which works from any folder of any host

It opens on a made-up game. To record a small one of your own:

1. Press **Start your own**, name the game "Echo Cave", and save.
2. Press **Add a play setup**, name it "No sound", tick **Hearing**, and save.
3. Press **Add a section**, name it "Title", and save. Tick **Tested with “No sound”**.
4. Press **Add next section**, name it "Cave", and save. Tick it as tested too.
5. Press **Record a barrier here**, type "The door code is only spoken", choose **Hearing**, and save.
6. Press **Add next section**, name it "Credits", set its kind to **Ending**, and save.
7. Close the section's panel to see where the setup is stopped. It's at "Can't finish", Cave is
   Blocked, and the door code is under "Stopped by".
8. Open **Fixes**, where the door code comes first, with +2 sections. Suppose that the game now
   shows the code as well, and press **Mark fixed**. The page says "Test again with “No sound”:
   Cave.", and the setup is at "Not confirmed".
9. Open **Testing**, and press **Mark tested** for Cave and then for Credits. Back on **Trace**, the
   setup is at "Can finish".

| Screen | What it does |
|-|-|
| Trace | It maps the game for one setup, and says what stops it and which settings menus it can use. |
| Fixes | It ranks the open barriers. **Preview fix** shows the game as if some were fixed, and changes nothing. |
| Plans | It gives the fewest fixes that let each setup finish, and all of them together. |
| Testing | It lists what's untested, with the test that would confirm the most first, and has a grid of every section and setup. |
| Register | It has every record, to search and edit. |

The **File** menu downloads and opens registers, and writes a report in Markdown. Ctrl+Z undoes a
change.

## Rules

### How far a setup gets

A *test* is of one section with one setup, and covers that section's ways out. "Tested" means that
someone ticked it, and not that they played it to its end. For each setup, a section has one of five
*standings*:

| Standing | Meaning |
|-|-|
| Passable | It was tested, and so was a clear way to it and to any setting that it needs. |
| Unconfirmed | It was tested, but that way, or the way to that setting, wasn't. |
| Untested | No known barrier is in the way, but it needs a test. |
| Blocked | No known barrier keeps the player out, but one inside stops them. |
| Cut off | Every way to it is closed, or no connection leads there. |

1. **An untested section is never passable.** Any one connection is enough to enter a section, so
   there's no "only after both A and B".
2. **A setting counts only if the player can first get through a section where it's switched on.**
   So it never opens the way to itself, and never counts inside the section that it helps with. To
   record a level's own pause menu, split the level in two, and have its opening lead both to the
   menu and to the rest. A setting counts on every branch, even if it's found at a dead end or after
   an ending, so don't record an item that's lost on a restart as one.
3. **A barrier on an optional path never makes the game impossible.** The *verdict* is "Can finish"
   if any one ending is passable, and "Not confirmed" if a route to one is open but needs tests. It's
   "Can't finish" if barriers close every route, and "No route mapped" if no connections lead from a
   start to an ending. Under "Can finish", unconnected sections are counted apart from closed ones.
4. A barrier *stops* a setup when it's open, demands one of its limits, and has no setting *in reach*,
   which means in a section that's Passable, Unconfirmed or Untested. The setup needn't get as far as
   the barrier. One on a connection is listed as "Barred, but there's another way" if no known
   barrier closes some other way into the section beyond, or if that's the start.
5. A setting is named as a workaround only if it can be reached without getting past that barrier.
   Trace says that it "gets around it" if the way there is tested, and otherwise that it "may". Fixes
   names those that all the affected setups can reach, or each one's own if they share none.

### Retests

6. **A barrier that stopped a setup calls for another test of its section once it's fixed,** or a
   setting for it comes into reach, or the limit that it demands comes off. That's because the tester
   never played the rest of that section. Any edit can bring a setting into reach, such as a fix to
   its menu or a new connection there. The test goes even if another barrier still blocks the
   section. For a barrier on a connection, it's the test of the section that it leaves, and if the
   same edit moves the barrier, of its new section.
7. **A setup that gains a limit loses all its tests.**
8. Nothing else calls for a retest, not even opening a file, or first recording a barrier together
   with a setting in reach. Deleting a barrier, moving it or changing its demand is in itself a
   correction, and a new connection is trusted as what a tester saw. Each of those can make a section
   passable that nobody has played through, so untick its test yourself if you need to.
9. The page names the retests that an edit calls for. One Undo restores both the edit and the tests,
   but **Reopen** doesn't restore the tests.

### Fixes and plans

10. A fix's score counts each section that becomes passable, or stops being blocked or cut off, once
    for each setup. Untested sections count in full, and Fixes shows them apart. "Opens an ending"
    means that "Can't finish" becomes "Can finish", and "May open an ending" that it becomes "Not
    confirmed". Scores and previews assume that the retests pass.
11. **No fix turns a verdict into "Can't finish",** though it can turn "Can finish" into "Not
    confirmed" until its retests are done.
12. **A plan is a set of open barriers whose fixes leave none of its setups at "Can't finish", with
    none to spare.** Each setup that can't finish gets one with the fewest fixes. If two or more have
    one, so do all of those together, and each fix there names the setups that need it. A barrier is
    *essential* for a setup that has a plan if it's in every possible plan for it, and Plans and
    Fixes name all such setups.
13. With more than 20 open barriers, the search for a plan stops after about 1 million looks at a
    section or a connection for one setup, or 5 million for all together. Unless its fixes are all
    essential, the plan then says that a shorter one may exist. That's rare, except for all the
    setups of a very large game. A register always gives the same plans.
14. A plan lists its fixes in the order in which players meet them. For each of its setups it gives
    the tests that it would take away and the verdict once they're redone, and says if other untested
    sections leave that at "Not confirmed". **Preview plan** takes the place of any other preview.
    Plans, what's essential, Testing and the report never follow a preview.
15. **No plan uses a barrier that's marked "Won't fix".** Register shows that as its status, but in
    every other way it's open. Mark it from a plan or its form, and take the mark off in that form or
    at the foot of Plans. Fixing it also clears the mark. A setup is said to have no plan only if
    none exists. Plans then names marks that would give it one if they came off, with none to spare,
    and leaves it out of the plan for all.

### Duplicating a setup

16. **Duplicate,** on Trace and in Register, opens a form with the original's limits and the first
    free name of "… copy", "… copy 2" and so on. Saving adds the copy last, chooses it on Trace and
    says how many tested sections it starts with. Nothing else changes, and nothing ties the two
    together afterward.
17. **The copy starts with the tests that the original would keep if it were given the copy's
    limits.** It's made from the original as that is when you save, and never from a preview. The
    form warns if a new limit, or the original's deletion, would leave it with none.

### Saving

18. A browser keeps one register, which its tabs share. An open form follows their changes, and if
    two change the same field, the later save wins. Undo goes back 200 steps, and is cleared by a
    reload or by another tab's change. The browser asks before it loses a half-filled form, or
    changes that it had no room to save.
19. An edit makes the change that was asked for, and drops whatever depended on something that it
    removed. A form needs a name that isn't taken, though barriers may share one.
20. A file is refused if it lists a record twice, mentions one that isn't there, or has a barrier
    that's both fixed and marked. Its names aren't checked. Older files open with no marks.

### What's shown

21. A map that would be too wide to read is folded: long rows are split, and connections with an end
    in common run together. On a zoomed map, the section that has the focus is brought into view, and
    the map zooms out only if that section wouldn't fit.
22. Each barrier has a *token* on the map. One spot shows four at most, with those in the way first,
    and counts the rest. Tokens slide along their connection to keep clear of each other, and if that
    isn't enough, the rows move further apart, once. Where they still overlap, one that's in the way
    is on top.
23. A preview's banner stays in view in a window that's at least 576 pixels tall. In a shorter one it
    scrolls away, and the header says "Preview". In a narrow window, the findings come before the
    map. The testing grid keeps each row's name in view. A form keeps its buttons and any warning in
    view, and a toast moves above it.
24. The report shows each name and note as it was typed, on one line. Only an address that begins
    with http:// or https:// becomes markup, as a link. It runs up to a space, a `)` that it didn't
    open, or one of `<`, `>`, `\`, a backtick, a double quotation mark or a control character. Any
    `.`, `,`, `:`, `;`, `!`, `?` or apostrophe at its end is left out.

### Known limits

- A plan doesn't list the tests that it takes from other setups.
- In a picker, Enter takes the first match, and a spare Backspace removes the last pick.
- Unticking the start and ticking it again can cost tests, so Undo is the way back.
- A warning can push Save out of view in a window of 320 by 200.
- A copy's name can be offered too long to edit lightly, and a game's very long name can stop its
  download.

## What is proved

`stet prove` proves these for every input, of the answers that the code in site/src/rules works
out. The numbers are those of the rules above.

- **Traces (1 to 5).** Each standing, each count of those and each verdict is right, as is which
  connections are open and which barriers are listed as in the way. A setting that's picked as a
  workaround can be reached in time. A trace always ends.
- **Retests (6 to 8).** An edit takes just the tests that those rules call for, and returns each
  retest. No edit makes a section tested, except ticking it or duplicating a setup.
- **Fixes (10 and 11).** The ranking has each open barrier once, in order of its score and then of
  the endings that it opens. Each score, each setup's gains and whether a "Can't finish" ends are
  right. Rule 11 holds, and no fix loses a section once its retests pass. A preview differs from the
  register only by its fixes, and making one fix and redoing its retests gives the same records as
  its preview.
- **Testing.** "Still to test" has just the untested sections. Each row's "Access" and "Would make
  passable" are right, and the rows are in order of those two.
- **Plans (12 and 15).** Just the right setups get a plan or are said to have none. Who needs each
  fix, which barriers are essential for a setup, and the marks that are named are right. The search
  itself isn't proved, so its answer is checked on every call: proved code drops any spare fix, and
  panics if the plan isn't enough or uses a fixed or marked barrier.
- **Duplicating (16 and 17).** A copy has just the tests that it should, and no other record changes.
- **Edits and files (19 and 20).** An edit does what was asked and no more. No edit, preview or opened
  file leaves a record listed twice, or a mention of one that isn't there. Such a sound register
  reads back from its saved text unchanged. Merging a form's list with a change from elsewhere keeps
  what the person added or took out, and follows that change otherwise.

All but the proofs about traces assume a sound register, which Undo isn't proved to keep. No proof
says that a call never panics, or that any call but a trace ends.

## What is only tested

`stet test --scripts` runs the tests. No proof covers any of the following:

- **What the page shows.** That's every sentence, figure and color, whether a screen asks about the
  right register and setup, and rules 21 to 24. Trace, Fixes, the testing grid and the report's
  verdicts are compared with a [slow model](site/src/rules/model.tests) of a player on random games.
- **What the controls do.** That's the forms and their checks, choosing a preview, saving, Undo,
  downloading and opening files, and the example above.
- **That a plan is the shortest,** which is tested by trying every set of barriers in small games.
  Rules 13 and 14 belong here too, as does gathering the setups that a barrier is essential for.
- **Some smaller answers.** These are the choice between "Opens an ending" and "May open an ending",
  the order of fixes that still tie, that several fixes with their retests give their preview, that
  "Won't fix" takes no test, and that an edit keeps the lists in order and puts a copy last.
- **Speed.** [test/speed.mjs](test/speed.mjs) times four games of 150 sections, 300 barriers and 10
  setups, and fails if Plans takes over 2 seconds, or Fixes about three times as long as it does now.

Stet's pages are experimental. This one has been tried only in Chromium, and not with a real screen
reader. That saved work outlasts a killed browser was tried by hand, as was the report in three
Markdown renderers, though not in GitHub's.

## Where the code is

The code is in site/src, with its tests beside it in .tests files. A view's styles are beside it too,
and those that screens share are in site/style.css.

| Place | What it has |
|-|-|
| rules/ | It has the register and all that's worked out from it, with no vars or views. Every edit goes through `apply` in changes.stet, and plans.stet checks what search.stet finds. |
| rules/meaning.stet, unlocking.stet, planning.stet and facts.stet | These define what the code is proved to follow, so they have to stay apart from it. |
| rules/\*promises.stet, lemmas.stet and proofs/ | These have the main claims, and the steps that prove them. |
| store.stet and viewing.stet | The first saves and undoes, and the second has what's chosen and previewed. |
| screens/, map/, forms/ and parts/ | These have the views. A new field in a form needs a line from forms/follow.stet. |
| wording.stet, plan_wording.stet, report.stet and markdown.stet | These have the sentences, and write the report. |
| helpers.tests and rules/fixtures.tests | These have the steps and the games that the tests share. |

The page uses Stet's look, data tables, zoomable frame, undo, uploads, icons, dialogs, toasts, tabs,
menus, tooltips, shortcuts and MultiSelect. It leaves out extra/panes, since the map scales to its
column and the columns stack on a phone, and extra/sortable, since every order here is worked out.
The ranking and the plans are lists and not data tables, since their order is the point and their
rows are paragraphs.
