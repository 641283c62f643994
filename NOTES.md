# Notes

## Open questions
None.

## Rules that must always hold
1. I can reach every destination, and in exactly one way.
2. I only pass through headings that were approved for where I'm going.
3. No menu offers me more keys than its limit, or lies deeper than the limit.
4. A reserved key does what it did before.
5. Together, the supplied calls never spend longer listening than they did.
6. The report tells me the true waits, and names every destination that got slower.
7. However many stages are run with `--relearn` and `--save`, keys that once reached a destination
   reach it or nothing, until a key is freed. In each stage, no more than the allowed share of calls
   has new keys to learn.
8. The report names every destination whose keys changed, and truly says where its old keys lead.
9. A saved file is accepted by the next run, and holds exactly the printed menu under the same
   rules.
10. I'm not sent through a needless menu that has only one choice.
11. I'm told of every destination that has no row of calls.
12. `--save` doesn't undo an edit that I made to the menu file during the search.

## Other rules that a user would notice
- The same files and options always give the same menu. It's the best that a search finds in
  seconds.
- Listening time is counted as in legacy/, which was written from SPEC.md's words.
- The two average waits, "never increases" and "take longer" all compare the menu as it's supplied
  with the new one.
- If the current menu breaks a limit or an approval, the new one has to keep them all, and still be
  no slower. If no such menu is found, none is printed.
- A heading may only go under another that's approved for it.
- A heading is used at most once, and never with nothing under it. One that only costs time is
  dropped, unless it's reserved. One that makes no difference, as with no calls under it, is kept if
  it has two choices or more.
- A heading's menu has at least two choices, counting destinations and headings but not the keys
  that are reserved in every menu. The main menu may have just one.
  - Of the scripts that keep the rules and are no slower than the current one, the answer has the
    fewest menus with one choice, and is the quickest with that few.
  - Rules 1 to 9 come first, so one that they leave no way to avoid isn't needless.
  - One in the current script isn't bad input, and goes even if that saves no time.
  - If the quickest script that's found has none, it's the answer.
  - "No quicker menu was found" leaves aside any that has more menus with one choice.
- Without `--relearn`, keys are given out in the order 1 to 9, 0, * and #, around the reserved ones.
  A reserved choice is announced wherever it's best, so its key may be heard out of order.
- A heading's own `max_keys` replaces the general one in its menu alone, and may be higher.
- A reserved choice's headings have to be reserved too. A reserved heading keeps its key and its
  prompt, but its choices may move out unless they're reserved too.
- The keys that are reserved in every menu aren't destinations, and have no calls or wait.
- Where a move saves no time, the search prefers to leave a choice under its current heading.
- The current menu has to offer every destination once, with no clashing keys and no empty heading.
- Names are matched exactly. A name that's unknown, in either file, is refused, as is an unknown
  field in the menu file.
- A destination can't have a name such as "Menu 2" or "Menu 2-1", since the script would then seem to
  send its callers to that menu. Nor can two destinations' names look the same. For both rules, and
  for whether a name or a prompt is blank, invisible characters, extra spaces and the way that an
  accent was typed are ignored. Case counts, and so does a letter's alphabet.
- A destination's rows in the calls file add up. One with no row has no calls, but is still listed if
  it gets slower. Its warning comes before the search, on a line of its own. "The menu file's order"
  is that of `destinations`.
- A calls file with no calls is refused, as is one whose total time could overflow 64 bits.
- Averages are rounded to the nearest millisecond, and halves go up.
- A destination's route is the keys pressed for it. The report ends with each destination whose
  route changed, even with no calls, and their share of the calls, rounded up. Old keys reach the
  first destination on their way, or the menu where they run out, or nothing at a key that isn't
  offered.
- With `--relearn PERCENT`, a whole number from 0 to 100:
  - The destinations whose routes change have at most that share of the calls, counted exactly. So
    one with no calls may move even at 0. A repair of the current menu counts toward the share.
  - A choice that stays in its menu keeps its key. A heading's menu is the same wherever it moves.
  - Choices new to a menu take their keys in the order that they're announced.
  - Each menu is announced in its quickest order. The answer is only slower than just reordering a
    current menu that keeps the rules if it has fewer menus with one choice.
- `retired_keys` are checked with or without `--relearn`. A destination has no menu, so one that
  lists a key is refused.
- The FILE of `--save` is the menu file if both names lead to one file at the start, or just before
  saving. If it's been removed or can't be read by then, it isn't saved, and the exit code is 3.
  Only its contents are compared, so it's saved if it was rewritten with the same ones.
- If the disk fails only after FILE has been replaced, the run succeeds, with a warning that the
  file may not survive a power cut.
- A saved file leaves out a prompt that's just "For NAME". A menu of over 256 levels can't be read,
  so it isn't saved, and the exit code is 3.
