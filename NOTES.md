# Notes

## Open questions
None.

## Rules that must always hold
1. I can reach every destination, and in exactly one way.
2. I only pass through headings that were approved for where I'm going.
3. No menu offers me more keys than its limit, or lies deeper than the limit.
4. A reserved key does what it did before.
5. Together, the supplied calls never spend longer listening than they did.
6. The report tells me the true waits, and names every destination that got slower.
7. However many stages are run with `--relearn` and `--save`, keys that once reached a destination
   reach it or nothing, until a key is freed. In each stage, no more than the allowed share of calls
   has new keys to learn.
8. The report names every destination whose keys changed, and truly says where its old keys lead.
9. A saved file is accepted by the next run, and holds exactly the printed menu under the same
   rules.
10. I'm not sent through a menu that has only one choice, unless rules 1 to 9 leave no way to avoid
    it.
11. I'm told of every destination that has no row of calls.
12. `--save` doesn't undo an edit that I made to the menu file during the search.

## Other rules that a user would notice

### The new menu
- The same files and options always give the same menu.
- A heading is used at most once, and never with nothing under it. One that only costs time is
  dropped, unless it's reserved.
- Where a move saves no time, the search prefers to leave a choice under its current heading. So a
  heading with no calls under it is kept, if it has two choices or more.
- Keys are given out in the order 1 to 9, 0, * and #, around the reserved ones, to choices in the
  order that they're announced. A reserved choice is announced wherever it's best, so its key may be
  heard out of order.
- A reserved heading keeps its key and its prompt, but its choices may move out unless they're
  reserved too.
- Destinations and headings count as a menu's choices, and the keys that are reserved in every menu
  don't. The main menu may have just one. A heading with one choice in the current menu isn't bad
  input, and goes even if that saves no time.

### Stages
- The share of `--relearn` is counted exactly, so a destination with no calls may move even at 0.
- A heading's menu is the same wherever it moves. It takes its keys and its retired keys along, and
  those are dropped if the heading is.
- A retired key isn't announced, doesn't count toward `max_keys`, and goes to no choice, even the
  one that left it. Each list is saved in the order that keys are given out.

### The report
- Every comparison is with the menu as it's supplied, and not as the old Go module would sort it.
- The keys that are reserved in every menu aren't destinations, and have no calls or wait.
- An average that's halfway between two milliseconds goes up, and the share of calls whose keys
  change is rounded up.
- A destination with no calls is still listed if it gets slower or its keys change.
- Old keys reach the first destination on their way, or the menu where they run out, or nothing at a
  key that isn't offered.
- "No quicker menu was found" leaves aside any that has more menus with one choice.

### Reading the files
- The current menu has to offer every destination once, with no clashing keys and no empty heading.
- Names are matched exactly. A name that's unknown, in either file, is refused, as is an unknown
  field in the menu file.
- A destination can't have a name such as "Menu 2" or "Menu 2-1", since the script would then seem
  to send its callers to that menu. Nor can two destinations' names look the same. For both rules,
  and for whether a name or a prompt is blank, invisible characters, extra spaces and the way that
  an accent was typed are ignored. Case counts, and so does a letter's alphabet.
- `retired_keys` are checked with or without `--relearn`. A destination has no menu, so one that
  lists a key is refused.
- The warnings about missing rows come before the search, a line for each, in the order of
  `destinations`. A row with 0 calls brings none.
- A calls file with no calls is refused, as is one whose total time could overflow 64 bits.

### Saving
- The FILE of `--save` is the menu file if both names lead to one file at the start, or just before
  saving. If it's been removed or can't be read by then, it isn't saved, and the exit code is 3.
  Only its contents are compared, so it's saved if it was rewritten with the same ones.
- If the disk fails only after FILE has been replaced, the run succeeds, with a warning that the
  file may not survive a power cut.
- A saved file leaves out a prompt that's just "For NAME". A menu of over 256 levels can't be read,
  so it isn't saved, and the exit code is 3.
