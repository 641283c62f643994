# Reviews

## 2027-01-09, at commit 3ec28f9
One small bug was found. No run crashed, lost data, broke a limit or printed a wrong figure.

### Bug: a needless menu with one choice is sometimes printed
Run these two files with no options.

    {"max_keys":5,"max_depth":4,"reserved_keys":[{"key":"0","prompt":"Agent"}],
     "headings":[{"name":"A","seconds":2},{"name":"B","seconds":2,"approved_under":["A"]},
      {"name":"C","seconds":1,"approved_under":["D","A"]},{"name":"D","seconds":2.6,"approved_under":["C","A"]},
      {"name":"E","seconds":2},{"name":"F","seconds":2,"approved_under":["E"]},
      {"name":"G","seconds":2,"max_keys":4},{"name":"H","seconds":1,"approved_under":["G"]},
      {"name":"I","seconds":3,"approved_under":["H","G"]},{"name":"J","seconds":2}],
     "destinations":[
      {"name":"m","seconds":4,"approved_under":["B","C","A"]},{"name":"n","seconds":7,"approved_under":["C","D","A"]},
      {"name":"o","seconds":8,"approved_under":["B","C","D","A"]},{"name":"p","seconds":4,"approved_under":["B","C","A"]},
      {"name":"q","seconds":8,"approved_under":["B","D","A"]},{"name":"r","seconds":8,"approved_under":["F","E"]},
      {"name":"s","seconds":8,"approved_under":["F","E"]},{"name":"t","seconds":5,"approved_under":["G"]},
      {"name":"u","seconds":3,"approved_under":["H","G"]},{"name":"v","seconds":2,"approved_under":["I","G"]},
      {"name":"w","seconds":2,"approved_under":["I","G"]},{"name":"x","seconds":4,"approved_under":["J"]}],
     "menu":[
      {"key":"2","name":"E","reserved":true,"menu":[
       {"key":"1","name":"F","menu":[{"key":"1","name":"r"}]},{"key":"4","name":"s"}]},
      {"key":"3","name":"G","reserved":true,"menu":[{"key":"1","name":"H","menu":[{"key":"1","name":"u"}]},
       {"key":"2","name":"I","menu":[{"key":"1","name":"w"},{"key":"2","name":"v"}]},{"key":"3","name":"t"}]},
      {"key":"4","name":"J","reserved":true,"menu":[{"key":"3","name":"x"}]},
      {"key":"1","name":"A","menu":[
       {"key":"1","name":"C","menu":[{"key":"1","name":"D","menu":[{"key":"1","name":"o"}]},{"key":"2","name":"n"}]},
       {"key":"2","name":"B","menu":[{"key":"1","name":"m"},{"key":"2","name":"p"}]},{"key":"3","name":"q"}]}]}

    destination,calls
    m,5
    n,2
    o,4
    p,3
    q,5
    r,5000
    s,2000
    t,1000
    u,2000
    v,600
    w,2000
    x,200

- **The right answer** has at most three menus with one choice: F, H and J. Let A offer C (m, n),
  B (p, q) and o, and leave the rest as it is today. That keeps every rule, and takes 142,541.0 s in
  all against today's 142,542.6 s. The ticket and rule 10 of NOTES.md forbid a needless menu with one
  choice, and NOTES.md asks for the fewest among the scripts that are no slower than the current one.
- **The program** prints four, with exit code 0. The fourth is `Menu 1-2: B`, whose only choice is q,
  though B has two choices today.
- **How often:** on 4 of 2,569 banks that were joined from 2 to 8 small ones, so that their best is
  known. Those four had 30 to 61 destinations, and this one was cut down from one of them. In each,
  the current script was nearly the quickest, and some other menu with one choice had to stay. It
  wasn't seen where a script with none was possible. README.md admitted that a miss could happen.

### Known gaps, for the owner to decide
README.md or NOTES.md names each of these. They were tried, and could hurt a user.
1. **In the second stage, remembered keys can reach another destination.** Run the example twice with
   `--relearn 40 --save menu.json`. The original keys for Make a payment (3-3, 5,200 calls) then reach
   Existing mortgage, and those for Online banking (5-3, 4,100 calls) reach Open an account. Neither
   report says so. It happens at 10 and 20 too. Should a saved file remember retired keys?
2. **A menu with one choice can stay with no remark.** Take a main menu of Mortgages (1 s), with only
   Advice (8 s, 150 calls) under it, and then Balance (2 s, 100 calls). Dropping Mortgages would add
   0.2 s to the average, so it stays, and the report only says "No quicker menu was found". You
   would have to notice it before recording. This is the open question in NOTES.md.
3. **Exit code 1 can be given though a menu exists.** It was for 3 of 2,177 banks that only just fit.
   In test/tight_banks.py, they're `tight_bank(random.Random(seed), size)` with the seed and size
   5647 and 30, 6583 and 30, and 6572 and 45.
4. **A bank that only just fits can get a menu well short of its best.** slow/two_starts.py still
   finds 9 of 300, by up to 12.5%.

### What else was tried
- About 22,000 banks of up to 12 destinations, against an exhaustive solver written for this review,
  with and without `--relearn`. They had reserved choices, broken rules, destinations with no calls,
  and current menus that were already the quickest. Every answer was the best, and every refusal was
  deserved. Each report and saved file also passed test/caller.py.
- The example at every share from 0 to 100. No script had a menu with one choice, and a larger share
  was never slower.
- Calls files with a byte-order mark, CRLF, extra or repeated columns, a repeated header, marked
  thousands, an unclosed quote, huge counts, and 5 million rows (1 s). Names with joiners, emoji and
  control characters. Odd prompt lengths and percentages. Each was read rightly or refused.
- A menu file cut short, the two files swapped, and both read from pipes. `--save` through a link, to
  standard output, over each input, and with standard output closed.
- 729 destinations, each approved under all 90 headings, took 53 s.

## 2027-01-09, a second review, at commit 4fa55ac
No new bug was found. The bug above is still there, since the code hasn't changed. This review looked
at larger banks with `--relearn`, at rules that change between stages, and at how a run is stopped.

### More known gaps, for the owner to decide
README.md or NOTES.md allows each of these. They were tried, and could hurt a user.
1. **Once a menu has been saved, a stricter rule can leave you with no script.** Run the example with
   `--save next.json`, withdraw the approval of Close an account under Accounts, and run next.json.
   The exit code is 1, though a menu that keeps the new rule takes 6.950 s against 6.949 s. It's the
   same for each of the 17 approvals that the saved menu uses. That follows from "never increases",
   but you then have to mend the menu by hand. Should a repair be allowed to cost time?
2. **A row that's missing from the calls file gets no warning, and escapes `--relearn`.** Delete the
   example's row for Balance (9,800 calls), and use `--relearn 10`. Its keys change from 1-7 to 8, which
   is counted as 0 calls. A calls file that's cut short is taken as whole too, even in the middle of a
   count. Should the report name the destinations that have no row?
3. **An edit that's made during a run is lost to `--save`.** With `menu.json calls.csv --save menu.json`
   on 120 destinations, `max_depth` was lowered in menu.json while the search ran. The run put the old
   limit back, with exit code 0 and no remark.
4. **With `--relearn`, exit code 1 can be given at the least share that would do.** It was for 1 of 91
   banks of 25 to 200 destinations whose `max_keys` had just been lowered. That one had 200, and was
   refused at 14 though a menu exists. It was repaired at 15.

### What else was tried
In the first four items, no better menu than the program's turned up, and the reports and saved files
passed test/caller.py.
- The example with lower limits or an approval withdrawn: 57 variants, at 15 shares each.
- About 2,000 banks of 14 to 45 destinations, each built around a known menu and given just the share
  that it needs. Half only just fit. The rest included second stages and menus with one choice.
- 438 banks of 13 to 120, compared across shares and with their lists shuffled. Most had many
  reserved keys and few free ones, and some had nested reserved choices. Shortfalls under 1% weren't
  looked for.
- About 900 banks of 15 to 150 in which some destinations have no calls. No heading's choices could
  be put back where they are today at no cost.
- Repeated, null and mistyped JSON fields, and calls files with other separators, line ends and
  encodings. Each was read rightly or refused. So were totals just under 64 bits, a prompt of 150,000
  characters, and menus of 30 to 257 levels.
- SIGINT, SIGTERM and SIGHUP during the search, and killing the Go module's process. The file was left
  as it was. `--save` kept a file's mode, and followed a dangling link. The program also ran through a
  link, from the PATH and with no environment.
- 1,500 destinations took 51 s, and 700 with `--relearn` took 20 s. The slowest was 138 s, for 100
  destinations with `max_keys` 3, `max_depth` 50, and over 100 headings that were approved everywhere.
