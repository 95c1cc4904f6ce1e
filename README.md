# Game Access Barrier Register

A web page for accessibility testers. You record a game's sections, the barriers in them, the
settings that get around those, and the ways in which people play. It shows how far each kind of
player can get, and which fix opens the most. It has no server: the register stays in your browser.

It's written in Stet, whose pages are experimental. It has been tried only in Chromium, and not with
a real screen reader.

    stet run --watch    # serves it at http://127.0.0.1:8080, and needs Node 22.15 or later
    stet test
    stet prove
    stet release        # writes the site to site/dist, which works from any folder of any host

## Using it

It opens on a made-up game, and **Start your own** begins an empty register.

- **Trace** maps the game for one play setup. It says whether they can finish, whether they can use
  each settings menu, and what stops them. Choose a section to record a test or a barrier there.
- **Fixes** ranks the open barriers. **Preview fix** shows the game as if one or several were fixed,
  without changing the register.
- **Testing** lists what's untested, with the test that would confirm the most first.
- **Register** has every barrier, section, setting and setup, to search and edit.
- **File** downloads and opens registers, and writes a report in Markdown. Ctrl+Z undoes a change.

| A section is | When |
|-|-|
| Passable | It was tested with this setup, and so was a clear way to it and to any setting that it needs |
| Unconfirmed | It was tested, but that way, or the way to that setting, wasn't |
| Untested | No known barrier is in the way, but nobody has tried it with this setup |
| Blocked | No known barrier keeps the player out, but one inside stops them |
| Cut off | Every way to it is closed, or no connection leads there |

## The rules that it keeps

These are proved for every register, in [promises.stet](site/src/rules/promises.stet) and
[progress.stet](site/src/rules/progress.stet). [meaning.stet](site/src/rules/meaning.stet) defines
what it is to get through a section.

1. **A workaround counts only if the player can reach where it's switched on.** The passable
   sections can be played in an order in which each uses only settings from those before it. So a
   setting never opens the way to itself. No section that could be passed like that is left out.
2. **An untested section is never reported as passable,** and "Can finish" needs a passable ending.
3. **A barrier on an optional path never makes the game impossible.** If one route to an ending has
   nothing in the way, the verdict is "Can finish" or "Not confirmed", whatever is on other paths.
   If that route was tested, and its settings are in passable sections, it's "Can finish".

It's also proved that:

- No edit makes a section tested, except marking it so.
- No edit and no opened file leaves a record that refers to something that isn't there.
- The ranking has each open barrier once, in order of its score, and no fix takes a section away.
- The list of what's untested has every untested section for every setup, and no tested one.

**These are only tested:** the scores in the ranking (against really making each fix, on generated
games), what a test would confirm, telling "Can't finish" from "No route mapped", that an edit keeps
what it should, the map's layout, every sentence and figure that's drawn, the forms, previews,
saving, undo, files and the report. The proofs don't say that a call ends or never panics. The
largest game that's tested has 150 sections, 298 barriers and 10 setups.

## Where the brief was silent

- A barrier makes one of 14 *demands*, such as hearing or two hands, and a setup lists those that it
  can't meet. So a new setup meets the known barriers at once. A barrier blocks a whole section, or
  just one of its ways out.
- To "reach" a setting, the player has to get through its section. Arriving at a menu that they
  can't operate isn't enough.
- Settings stay on, and a player can always start again. So a setting that's found on one branch
  helps on another. An item that's lost on a restart shouldn't be recorded as a setting.
- Connections go one way. Any one of them is enough to enter a section, and any one ending finishes
  the game. There's no "only after both A and B".
- A test is of one section with one setup, and covers its ways out, even one that's added later.
  Marking a barrier as fixed keeps the tests, so do it once you've checked the fix. A setup that
  gains a limit loses its tests.
- A fix's score counts each section that becomes passable, or stops being blocked or cut off, once
  for each setup. The page shows the two kinds apart.
- If no connections lead from a start to an ending, the verdict is "No route mapped".
- A browser keeps one register, which its tabs share. If two of them edit the same record, the later
  save wins. Undo goes back 200 steps, and is cleared by a reload or by another tab's change.

## The code

In site/src, rules/ has the register and all that's worked out from it, with no vars or views.
store.stet saves and undoes, and viewing.stet has what's chosen and previewed. The views are in
screens/, map/, forms/ and parts/, and wording.stet has the sentences that explain a trace.

It uses Stet's look, data tables, zoomable frame, undo, uploads, icons, dialogs, toasts, tabs, menus,
tooltips, shortcuts and MultiSelect. It leaves out extra/panes, since the map scales to its column
and the columns stack on a phone, and extra/sortable, since every order here is worked out. The
ranking is a list and not a data table, since its order is the point and its rows are paragraphs.
