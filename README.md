# Game Access Barrier Register

A web page for accessibility testers. You record a game's sections, the barriers in them, the
settings that get around those, and the ways in which people play. It shows how far each kind of
player can get, and which fix opens the most. It has no server: the register stays in your browser.

It's written in Stet, whose pages are experimental. It has been tried only in Chromium, and not with
a real screen reader.

    stet run --watch    # serves it at http://127.0.0.1:8080, and needs Node 22.15 or later
    stet test           # with --scripts, it also times Plans and Fixes in Chromium
    stet prove
    stet release        # writes the site to site/dist, which works from any folder of any host

## Using it

It opens on a made-up game, and **Start your own** begins an empty register.

- **Trace** maps the game for one play setup. It says whether they can finish, whether they can use
  each settings menu, and what stops them. Choose a section to record a test or a barrier there.
  In a narrow window, the findings come before the map.
- **Fixes** ranks the open barriers. **Preview fix** shows the game as if one or several were fixed,
  without changing the register.
- **Plans** gives the fewest fixes that let each setup finish, and all of them together.
- **Testing** lists what's untested, with the test that would confirm the most first. Its grid of
  every section and setup keeps each row's name in view.
- **Register** has every barrier, section, setting and setup, to search and edit.
- **File** downloads and opens registers, and writes a report in Markdown. Ctrl+Z undoes a change.

| A section is | When |
|-|-|
| Passable | It was tested with this setup, and so was a clear way to it and to any setting that it needs |
| Unconfirmed | It was tested, but that way, or the way to that setting, wasn't |
| Untested | No known barrier is in the way, but it needs a test with this setup |
| Blocked | No known barrier keeps the player out, but one inside stops them |
| Cut off | Every way to it is closed, or no connection leads there |

A preview's banner stays in view in a window that's at least 576 pixels tall. In a shorter one, as at
high zoom, it's at the top of the page with **End preview**, and the header says "Preview".

A map that would be too wide to read is folded: its long rows are split, and connections that leave
or enter the same section run together and branch off. Where many connections have no end in common,
it can still need zooming. On a zoomed map, the section that has the focus is brought into view, and
the map zooms out only if that section wouldn't fit.

A connection's tokens sit side by side on it, between two rows of sections. One spot shows four at
most, with those in the way first, and counts the rest. They slide along the connection to keep clear
of other tokens, and of other connections where they can. If that isn't enough, those rows move
further apart for that setup. **They do so only once, so tokens can still overlap on a very crowded
map,** as when three sections each lead to the same three, with three barriers on every connection.
A barrier that's in the way is then on top of any that isn't, and the findings list them all. In 900
random games of 30 sections, no map was that crowded with 120 barriers for one setup, and one was
with 200.

The report shows each name and note as it was typed, on one line. A web address that begins with
http:// or https:// becomes a link, and nothing else becomes markup. **An address runs up to a space,
a character that no address has** (`<`, `>`, `\`, a backtick, a double quotation mark or a control
character) **or a `)` that it didn't open.** Any `.`, `,`, `:`, `;`, `!`, `?` or apostrophe at its
end is left out, as part of the sentence.

## What a test and a setting count for

**A fix calls for another test,** and so does taking a limit off, since a tester who was stopped never
played the rest of that section.

- A barrier *stops* a setup when it's open, affects that setup, and has no setting in a section
  that's Passable, Unconfirmed or Untested for it. The setup needn't get as far as the barrier.
- When an edit leaves such a barrier fixed, or with a setting in such a section, that setup loses
  its test of the barrier's section. For a barrier on a connection, that's the section that it
  leaves, even if there's another way to the one beyond. If the same edit moves the barrier, it's
  the section that it moves to.
- That goes for every edit that brings a setting into reach, such as a fix to its menu, a new
  connection to that menu, deleting the barrier that shut it, or taking a limit off the setup.
- Taking a limit off a setup, by editing it or in a copy, takes the same test for each barrier that
  stopped it and demands that limit, even if another barrier still blocks that section.
- A setup that the barrier didn't stop keeps its test. So a barrier that's first recorded together
  with a setting in reach takes none. Nor does opening a file.
- Deleting a barrier, moving it or changing its demand is a correction, so its section keeps its
  tests, unless that brings a setting into reach for a barrier there.
- The page says which tests were taken, by setup and section. One Undo restores both the edit and
  the tests. **Reopen** doesn't restore them.
- Scores and previews assume that these retests pass.

**A new connection records what a tester saw,** so the section that it leaves keeps its tests, with
the same exception as for a deleted barrier. Nothing checks that anyone has played it, so one that's
added by mistake can give "Can finish".

**A setting counts on every branch,** even if it's found at a dead end or after an ending, as if the
player started again and kept it. An item that's lost on a restart shouldn't be recorded as one.

**A setting never counts inside the section that it helps with,** since a player has to get through
a section to use its settings. So a menu that's reached only from a level leaves that level Blocked.
To record a level's own pause menu, split the level in two. Its opening, up to where a player can
first pause, leads both to the menu, which has the setting, and to the rest of the level, which has
the barrier.

**Untested sections count in full in a fix's score,** so a fix that's mostly hope can outrank a sure
one. Fixes shows the two kinds apart.

## Duplicating a setup

**Duplicate** is above the list of setups on Trace, for the chosen one, and in each setup's row in
Register. It opens the form for a new setup, with the original's limits, and its name followed by
"copy", or else by the first of "copy 2", "copy 3" and so on that's free. Saving adds the copy last,
chooses it on Trace, and says how many tested sections it starts with. From then on, nothing ties
the two together.

- **The copy starts with the tests that the original would keep if it were given the copy's limits.**
  With the same limits, that's all of them. With a limit that the original lacks, it's none, and the
  form warns of that. If a barrier stopped the original, and taking a limit off lets the copy past
  it, the copy needs its own test of that barrier's section, and the page names it.
- It's made from the original as that is when the form is saved, and never from a preview. If the
  original has been deleted by then, the form says so, and the copy starts with no tests.

## Plans

A *plan* for some setups is a set of open barriers that, once all fixed, would leave none of them at
"Can't finish". So one fix to a menu may stand in for many, and untested sections close no route.

- Each setup that can't finish gets a plan with the fewest fixes. If two or more have one, so do all
  of those together, and each fix there names the setups that would fail without it.
- A plan is enough, and has nothing to spare. The same register always gives the same one.
- **The search has a limit,** of about 1 million steps for one setup and 5 million for all together,
  where a step is one look at a section or a connection. In a game of 150 sections, that's playing
  it through some 3,000 or 15,000 times. A plan whose search reached the limit says that a shorter
  one may exist. With 20 open barriers or fewer there's no limit, and a plan whose fixes are all
  essential needs no search. In random games of 36 sections no plan reached it. At 150 sections and
  10 setups, a setup's own plan hardly ever did, and the plan for all did about half the time.
- Fixes are listed as they're met: once those above it are made, each is under "Stopped by" for one
  of the plan's setups.
- For each of its setups, a plan lists the tests that its fixes would take, and the verdict once
  those are redone. A section that was never tested isn't a retest, so isn't listed. If that verdict
  is "Not confirmed", the plan says that it's because other sections are still untested.
- **Preview plan** previews just those fixes, in place of any others. Plans, and what's essential,
  never follow a preview.

A barrier is *essential* for a setup that has a plan if every plan for it, however long, includes
that barrier. Plans and Fixes name all such setups, whichever one is being looked at.

**Won't fix** marks an open barrier that no plan may use.

- It still stops players, keeps its score and can be previewed. Marking it takes no test, and
  marking it fixed clears the mark. Older registers open with none, and a file in which a barrier
  is both fixed and marked is refused.
- The mark goes on from a plan or from the barrier's form. It comes off in that form, or at the foot
  of Plans, which lists every marked barrier.
- A setup is said to have no plan only if none exists. Plans then names marked barriers that would
  give it one if their marks came off, with none to spare, and leaves it out of the plan for all.
- In Register its status is "Won't fix" in place of "Open", but it counts as one of its section's
  open barriers.

## The rules that it keeps

These are proved for every register, in [promises.stet](site/src/rules/promises.stet) and
[progress.stet](site/src/rules/progress.stet). [meaning.stet](site/src/rules/meaning.stet) defines
what it is to get through a section.

1. **A workaround counts only if the player can reach where it's switched on.** The passable
   sections can be played in an order in which each uses only settings from those before it. So a
   setting never opens the way to itself. No section that could be passed like that is left out.
2. **An untested section is never reported as passable,** and "Can finish" needs a passable ending.
3. **A barrier on an optional path never makes the game impossible.** If one route to an ending has
   nothing in the way, the verdict is "Can finish" or "Not confirmed", whatever is on other paths.
   If that route was tested, and its settings are in passable sections, it's "Can finish".

These are proved of retests, in [retest_promises.stet](site/src/rules/retest_promises.stet):

4. **When an edit fixes or works around a barrier that [stops](#what-a-test-and-a-setting-count-for)
   a setup, or takes off the limit that it demands, its section isn't passable for that setup** until
   someone marks it as tested again. That goes for a copy too, if the barrier stops its original.
5. **Marking a fix, and then redoing the tests that it took, gives the register that its preview
   showed,** though its lists may be in another order. That's proved of one fix, and only tested of
   several.
6. **No fix turns a verdict into "Can't finish".** It can turn "Can finish" into "Not confirmed",
   until its retests are done.

These are proved of plans, in [plans.stet](site/src/rules/plans.stet) and
[plan_promises.stet](site/src/rules/plan_promises.stet).
[planning.stet](site/src/rules/planning.stet) defines what a plan is.

7. **A plan is enough and has nothing to spare.** With all its fixes, none of its setups is at
   "Can't finish", and without any one, some setup is.
8. **No plan includes a fixed or "Won't fix" barrier.**
9. **A setup is said to have no plan only if none exists.** The marks that are then named would give
   it one, and none of them is spare.

The search for a plan isn't proved. Rules 7 and 8 hold because proved code checks its answer on every
call: it drops any spare fix, and panics if the plan isn't enough or uses a fixed or marked barrier.
**That a plan is the shortest is only tested,** by trying every set of barriers in small games.

These are proved of duplicating, in [copy_promises.stet](site/src/rules/copy_promises.stet):

10. **Duplicating adds one setup, and changes nothing else in the register.** That the copy comes
    last, and the other lists keep their order, is only tested.
11. **A copy has no test that its original lacks,** and none at all if it has a limit that the
    original lacks. With the same limits, it has them all.

**That one Undo takes the whole copy away is only tested,** as are the name that's offered and the
count that the page gives.

**In all these rules, "tested" means marked as tested,** and not that anyone played the section to
its end. If you delete the barrier that stopped a setup, move it or change its demand, the section
can become passable with no retest. Untick its test yourself.

### What else is proved

**Of a trace:**

- Each section is Passable, Unconfirmed, Untested, Blocked or Cut off just as the table above says,
  and each count of those is right.
- A connection is open only if it leaves a passable section, and each barrier on it that affects the
  setup has a setting in a passable section.
- The verdict is "No route mapped" just when no connections lead from the start to an ending. So
  "Can't finish" always means that barriers are the cause.
- A barrier that affects a setup is listed as in its way just when none of its settings is in reach,
  even through untested sections. One on a connection goes under "Barred, but there's another way"
  just when the setup has another way into the section beyond.
- A setting that's picked as a barrier's workaround can be reached without first getting past that
  barrier. Where Trace says that it "gets around it", and not that it "may", the way there is tested.
- A trace always ends.

**Of the ranking** ([unlocking.stet](site/src/rules/unlocking.stet)) **and of what's untested:**

- The ranking has each open barrier once, in order of its score and then of the endings that it
  opens.
- No fix takes a section away from a setup, once its retests pass. Until then, fewer sections may be
  passable than before.
- A fix's score, the setups that gain, "Passable once retested", "Open, pending tests" and whether
  it ends a "Can't finish" are just what fixing that barrier alone would change, if its retests pass.
  The choice between "Opens an ending" and "May open an ending" is only tested.
- The register that a preview shows has the chosen barriers fixed and unmarked, and no other
  difference.
- "Still to test" has every untested section for every setup, and no tested one. Each row's "Access"
  and "Would make passable" are right, and the rows are in order of those two.

**Of plans:**

- A setup gets a plan just when it can't finish and a plan exists, and is said to need no fixes or to
  have no route mapped just when that's so.
- There's a plan for all together just when two or more setups have their own, and it's for just
  those. Each fix's "Needed by" has just the setups that would fail without it.
- The barriers that are found essential for a setup are just those in every plan for it. Gathering
  those setups' names for each barrier is only tested.

**Of edits** ([facts.stet](site/src/rules/facts.stet)) **and files:**

- An edit makes the change that was asked for, and adds nothing else. All that it drops besides is
  what depended on something that it removed, and the tests that have to be redone.
- An edit calls for just the retests that rule 4 needs, and reports each one. That the page shows
  them is only tested.
- No edit makes a section tested, except marking it so, or copying a setup that it was tested with.
  A setup that gains a limit loses its tests.
- No edit and no opened file leaves a *repeat*, which is one record listed twice, or a *loose end*,
  which is a mention of a record that isn't there. The sample and a new register have neither.
- A register with no repeats or loose ends reads back from its saved text unchanged.
- When a form's list is merged with a change from elsewhere, what the person added or took out stays
  so, and the rest follows that change. That each form does this is only tested.

### Where the proofs stop

- They're about the answers that the code in rules/ works out. They don't say that a screen asks
  about the right register and setup, or that it draws the answer correctly.
- Those about the ranking, plans, "Still to test", retests, copies and edits assume a register with
  no repeats or loose ends. Edits, files and previews are proved to keep it so, but Undo isn't.
- They don't say that a call never panics, or that any call but a trace ends.

**These are only tested:** the words of every sentence, and every figure and color that's drawn.
Trace, Fixes, the testing grid and the report's verdicts and counts are compared on random games
with a [slow model](site/src/rules/model.tests) of a player, as are the settings that the sentences
name and their counts of closed and unconnected sections. Also only tested are the order of fixes
that still tie, that an edit keeps the lists in order, the map's layout and which token is on top,
keeping the focus, the grid's names and a form's buttons in view, the forms, choosing a preview,
saving, undo, downloading and opening files, and the report's escaping and links. So are the order of
a plan's fixes, its retests and the verdict after them, when it says that a shorter one may exist,
and that "Won't fix" takes no test. That saved work outlasts a killed browser was tried by hand, and
has no test. The report was also tried by hand in three Markdown renderers, but not in GitHub's.

The largest games that are tested have 150 sections, 300 barriers and 10 setups.
[test/speed.mjs](test/speed.mjs) times four of them in Chromium, and fails if Plans takes over
2 seconds, or Fixes about three times as long as it does now. Plans takes 0.4 to 0.9 seconds.

**These are checked at run time:** that a file or the saved text has no repeats or loose ends, or
else it's refused, and that a form is filled in, with a name that isn't taken. A file's names aren't
checked.

## Where the brief was silent

- A barrier makes one of 14 *demands*, such as hearing or two hands, and a setup lists those that it
  can't meet. So a new setup meets the known barriers at once. A barrier blocks a whole section, or
  just one of its ways out.
- To "reach" a setting, the player has to get through its section. Arriving at a menu that they
  can't operate isn't enough.
- A setting is named as a barrier's workaround only if it can be reached without getting past that
  barrier. Fixes names those that all the affected setups can reach, or each one's own if they share
  none.
- Connections go one way. Any one of them is enough to enter a section, and any one ending finishes
  the game. There's no "only after both A and B".
- A test is of one section with one setup, and covers its ways out. A setup that gains a limit
  loses its tests.
- A fix's score counts each section that becomes passable, or stops being blocked or cut off, once
  for each setup. "Opens an ending" means that "Can't finish" becomes "Can finish" once the fix's
  retests pass, and "May open an ending" that it becomes "Not confirmed" even then.
- If no connections lead from a start to an ending, the verdict is "No route mapped". Under
  "Can finish", sections that no connections lead to are counted apart from those that are closed.
- A barrier on a connection is listed under "Barred, but there's another way" if no known barrier
  closes some other way into the section beyond, even an untested one, or if that's the start.
- A browser keeps one register, which its tabs share. An open form follows their changes, and if two
  of them change the same field, the later save wins. Undo goes back 200 steps, and is cleared by a
  reload or by another tab's change.
- A form's Save and Cancel stay in view, along with any warning or reason why it can't be saved, and
  its fields scroll above them. While a form is open, a toast moves to the top of the window.
- The browser asks before a reload or a closed tab loses a half-filled form, or changes that it had
  no room to save.

## The code

In site/src, rules/ has the register and all that's worked out from it, with no vars or views. Its
meaning.stet, unlocking.stet, planning.stet and facts.stet define what's proved, and lemmas.stet and
proofs/ have the steps. None of those runs. Every edit goes through `apply` in changes.stet, which
takes the tests that retests.stet picks. plans.stet checks and orders what search.stet finds, and
both play on the quick form of the game in course.stet, which is proved to agree with a trace.
store.stet saves and undoes, and viewing.stet has what's chosen and previewed. The views are in
screens/, map/, forms/ and parts/, and wording.stet and plan_wording.stet have the sentences that
explain a trace and a plan. A new field in a form needs a line from forms/follow.stet.

It uses Stet's look, data tables, zoomable frame, undo, uploads, icons, dialogs, toasts, tabs, menus,
tooltips, shortcuts and MultiSelect. It leaves out extra/panes, since the map scales to its column
and the columns stack on a phone, and extra/sortable, since every order here is worked out. The
ranking and the plans are lists and not data tables, since their order is the point and their rows
are paragraphs.
