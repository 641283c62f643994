# Notes

## Open questions
- **The old Go module wasn't supplied.** legacy/ is written from SPEC.md's description of it. If the
  real one counts listening time differently, the waits in src/menu.stet have to follow it.
- **Which are "both average waits"?** They're taken to be those of the menu as it's supplied and of
  the new menu. "Never increases" and "take longer" compare the same two.
- **What if the current menu already breaks a limit or an approval?** The new one has to keep them
  all, and still be no slower. If no such menu is found, none is printed.
- **May a heading go under another heading?** Only if it's approved for that, as a destination has
  to be. Otherwise "Cards" could end up under "Credit cards".
- **What does a reserved key reserve?** Either one meaning in every menu, such as 0 for an agent, or
  one choice's key in its menu, such as the 9 that's printed on the back of a card. Both are offered.
  A reserved heading keeps its key and its prompt, but its choices may move out unless they're
  reserved too. The alternative is to freeze all that's under it.
- **Does it have to be the best menu?** It's taken to be the best that a search finds in seconds. On
  a bank that only just fits, that's sometimes over 10% slower than the best, and rarely there's no
  menu though one exists. An exact search would settle both, but could take very long.

## Rules that must always hold
1. I can reach every destination, and in exactly one way.
2. I only pass through headings that were approved for where I'm going.
3. No menu offers me more keys than its limit, or lies deeper than the limit.
4. A reserved key does what it did before.
5. Together, the supplied calls never spend longer listening than they did.
6. The report tells me the true waits, and names every destination that got slower.

## Other rules that a user would notice
- The same files always give the same menu.
- A heading is used at most once, and never with nothing under it. One that only costs time is
  dropped, unless it's reserved. One that makes no difference, as with no calls under it, is kept.
- Keys are given out in the order 1 to 9, 0, * and #, around the reserved ones. A reserved choice is
  announced wherever it's best, so its key may be heard out of order.
- A heading's own `max_keys` replaces the general one in its menu alone, and may be higher.
- A reserved choice's headings have to be reserved too. What's under a reserved heading may change.
- The keys that are reserved in every menu aren't destinations, and have no calls or wait.
- Where a move saves no time, the search prefers to leave a choice under its current heading.
- The current menu has to offer every destination once, with no clashing keys and no empty heading.
- Names are matched exactly. A name that's unknown, in either file, is refused, as is an unknown
  field in the menu file.
- A destination can't have a name such as "Menu 2" or "Menu 2-1", since the script would then seem to
  send its callers to that menu. Nor can two destinations' names look the same. For both rules, and
  for whether a name or a prompt is blank, invisible characters, extra spaces and the way that an
  accent was typed are ignored. Case counts, and so does a letter's alphabet.
- A destination's rows in the calls file add up. One with no row has no calls, but is still listed if
  it gets slower.
- A calls file with no calls is refused, as is one whose total time could overflow 64 bits.
- Averages are rounded to the nearest millisecond, and halves go up.
