# What to Call the Job

A page for a shop owner who has a list of chores and no idea what job to advertise. It ranks 28
made-up occupations against her list, shows sample pay, says which chores belong elsewhere, points
out the one that raises the pay, adds up what the whole week costs, and drafts a duty list for the
ad.

It's written in Stet, whose pages are experimental, and it has only been tried in Chromium. There's
no server, and the list is saved in the browser. One known limit is high contrast (forced colors),
where the chosen title can't be read in the ranking, and the bars aren't drawn.

    stet run --watch    # serves it at http://127.0.0.1:8080 (needs Node 22.15 or later)
    stet test           # runs the tests
    stet prove          # proves the claims
    stet release        # writes the site to site/dist

## Using it

1. **List your chores.** Search in everyday words ("hoover", "the till"), tick them from all 58
   duties, or paste a list that you already have. Give each its weekly hours. The ribbon marks a
   chore as needing a qualification, and the menu under its name says who does it. The last 200
   changes to the list can be undone, until the page is reloaded or another tab saves.
2. **Read the ranking.** Each title has two bars: your hours that it covers, and how much of its
   usual work you'd offer. The note under the first title names the costly chore, if there is one.
3. **Look at a job.** See its pay, who could take the rest and what the whole week costs, and copy
   or download the duty list.

The first visit shows an example. The first chore that you add replaces it, and "Start my own list"
clears it.

## Finding a duty

Whether they're searched for or pasted, a singular and its plural find the same duty. So do a
contraction and its words written out, with a straight or a curly apostrophe. The exceptions are:

- **Plurals that mean something else:** "books", "filings" and "takings" aren't "book", "filing" and
  "taking". Nor is "IDs" taken for "ID", which is also how "I'd" is typed in a hurry.
- **Halves of one word:** "check out" is "checkout", and "checks out" is two words.
- **Words that tell a pasted line's time,** as "times" does in "3 times", and "quarterly" in
  "quarterly filing". They aren't searched for.

**Check each match,** since the search compares words and doesn't understand them. It takes no
notice of "not", or of the order of words, and knows only the irregular plurals that the catalog
uses. So it can still pick the wrong duty, as "bill customers" finds "Help customers choose". A
wrong match can count a chore twice, or lose its qualification.

This must always hold: a duty that's found under two wordings is on her list once.

## Who does each chore

| Choice | Who gets the chore |
|-|-|
| Let the page decide | The hire, if it's their usual work and they're qualified. Otherwise the helpers. New chores, the examples and lists from before there was a choice have this. |
| My hire | Any title that's qualified, at its own rate. Outside their usual work it's an *extra*, which adds nothing to the usual work offered. A title that isn't qualified leaves it to the helpers. |
| Outside help | The helpers, one of whom may have the same title as the hire. |
| Me | The owner, at no cost. It's listed under "You keep". |

A choice is saved, is one step of Undo, and stays when the chore's hours or qualification change or
its duty is found again. Under "Belongs elsewhere", one press keeps a chore, or gives it to a hire
who's qualified.

- **Helpers** are picked for all the leftover chores together, and take only usual work that they're
  qualified for.
- **The ranking and the costly chore** are worked out as though her own and the outside chores
  weren't listed. A title that would cover only extras isn't ranked. If none is ranked, the page says
  why, and shows the week without a hire.
- **The whole week's cost** is the hire's weekly pay plus each helper's, and a year is 52 of those.
  Wherever it appears, hours that nobody is qualified for are named as not priced.
- **The costly note** gives that cost now, and with the cheaper job and the chore sent to outside
  help, even if that's more.
- **The draft** treats extras as it does any other duty. "Not part of this job" can name a chore that
  she keeps or sends outside.

These must always hold:

- Every hour that she enters is in exactly one place: with the hire, one helper, her or nobody. The
  whole week's cost is exactly the pay shown for the hire and the helpers.
- A chore that she keeps or sends outside is never in the hire's hours, pay or duties.
- No choice gives a chore to a hire or a helper who lacks its qualification.
- A button never changes a chore other than the one that it stood by when she pressed.

## Hours and minutes

Three places give a time in hours and minutes: the sum under the week's bar, each chore under "This
job covers", "Belongs elsewhere" and "You keep", and the draft, whether it's read, copied or
downloaded. Everything else has decimals, and pay comes from the hours on her list.

- **The forms** are "1 h 40 min" and "41 min". Whole hours are "10 h" beside a chore, and "10 hours"
  in the draft. A time never breaks across two lines.
- **A sum of whole hours** reads "23 covered + 3 elsewhere = 26 hours a week". If any of its figures
  has minutes, each has its unit, as in "23 h covered + 1 h 30 min elsewhere = 24 h 30 min a week".
- **Each chore is rounded by itself,** to the nearest minute, so it reads the same wherever it goes.
- **A total is its chores' minutes added up,** in the sum and in the draft, and reads as whole hours
  when those are whole. So it can differ from the decimals, by up to 24 seconds for each chore.
  Chores of 10.33, 3.33 and 2.33 hours are 15.99 on her list, and "16 hours" in the sum and the draft.

These must always hold:

- Every total in the sum and the draft is exactly its chores' shown times added up.
- A chore's time is less than a minute away from its hours.
- Minutes are only for show. The saved list, the ranking and every price use the hours as entered.

## Pasted times

This must always hold: a guess never wins over a time that was read for the same duty in the same
paste.

A line's time is read when it gives one length, such as "2h", "1h 30m" or "1:45", and at most one of
these periods, before or after it. With no period, it's weekly.

| Period | Times a year |
|-|-|
| a day, morning, afternoon, evening, night or weekday; daily, nightly, on weekdays | 260 |
| a week, wk; weekly | 52 |
| every 2 weeks, every two weeks, every other week, a fortnight; fortnightly | 26 |
| a month, mo; monthly | 12 |
| a quarter; quarterly | 4 |
| a year, yr; yearly, annually | 1 |

"An", "per", "each", "every" or "/" can stand for "a". The weekly hours are the length, times that
number, over 52, rounded half up to a hundredth.

**The rest are guesses.** A line gets its duty's usual hours, marked as a guess, when it has:

- no length, or one that comes to less than 0.01 or more than 60 hours a week;
- two lengths, two periods, or the names of two or more days;
- a range, a fraction, or a time of day (a number after "at", "by", "from", "until", "before" or
  "after", or with am or pm), even with marks or "about" in it, as in "at about 8:30";
- "per", "each" or "every" with anything that isn't in the table, even "every Saturday";
- a part of the year, such as "month-end", "January", "winter" or "Christmas";
- another way to say how often, such as "biweekly", "twice a week", "mornings" or "qtrly".

The page knows those last two kinds from lists, in site/src/rules/time_words.stet, and takes other words
for the chore.

A number with no unit is in hours if it ends the line, or only a period follows it, unless it's
marked as a date or an amount, as in "Dec 31", "$50" or "20%". "8:30" is a length unless it's marked
as a time of day. "Day", "morning" and the like aren't periods by themselves, so "the day's takings
2h" and "close up at night 2h" are weekly.

**Check each weekly figure before you add it,** since these aren't marked as guesses:

- **A count or a clock time with no unit is taken for hours.** "Answer emails, 10 a day" is 50 hours
  a week, and "lock up 17:30" is 17.5.
- **Words that the page doesn't know leave a time weekly.** "Stocktake 26 hours at Diwali" is 26
  hours a week.
- "Mop 20 min in the morning" is weekly too, and "till 4h a day on Saturday" counts five days.
- **Some guesses are missed.** "Workshops 2 hours, 10 per year" is 0.04 hours a week, "pack orders 2
  hours (20 a day)" is 11.67, and "till 4h M-Sat" is 4.
- **"Till" is confused with "until".** "Bake till 9:30" is 9.5 hours on the register, and "(1) till
  20h" is left out.

### Semicolons

A semicolon between a chore and its time reads as a comma does, and one between two chores starts a
new line. One rule tells them apart: **a part is a chore if it has any word that isn't about time,**
whether or not the catalog knows it. Any other part joins the chore before it, or else the next.

Words about time are the lengths, periods, days and guesses above, those that go around them, such
as "once", "about" and "only" (site/src/rules/time_words.stet), and the word after "before", "after",
"during", "until", "per", "each" or "every". The limit is that the page goes by those lists:

- **Any other word cuts a time off.** "Stocktake 26 hours; with Sam once a year" is two lines, and
  the stocktake is 26 hours a week, not marked as a guess. "Mop 20 min; daily at closing" is two
  lines as well. A comma always keeps them together.
- **A chore that's only such words is taken for a time,** as in "till 4h; after sales". A line of its
  own always keeps it apart.

## The rules that it keeps

These are proved for every list and any catalog of occupations that has no pay below zero. The files
are in site/src/rules. Three gaps apply throughout:

- **The proofs start from the duties and hours on her list, and not from her words.** Which duty some
  words mean is only tested, and the search makes mistakes, as "Finding a duty" says.
- **They cover the working out, and not what's drawn.** That the page gives each rule the right
  values, and shows its answer in the right place, is only tested.
- **They don't rule out a crash or a hang.** They hold whenever a rule gives an answer.

### Her list

| What's proved | Where the proof stops | File |
|-|-|-|
| None of the catalog's duties is on the list twice, and adding one again changes nothing. Changing a chore's hours, qualification or who does it changes nothing else. | | chores.stet |
| If the list is exactly an example, picking a duty replaces it with that one chore, at its usual hours. On any other list, every chore stays as it was, and the duty joins them if it's new. | | ../catalog/examples.stet |
| "Start over" replaces her own list only after she has said yes. | Telling her own list from an example here, and asking again after another tab's change, are only tested. So is that a yes does start over. The proof takes Stet's model of a page on trust. | ../app.stet |

### Pasting

| What's proved | Where the proof stops | File |
|-|-|-|
| A paste adds just what its review promises. Each new duty gets the hours of its first line whose time was read, and the usual ones only if none was. Its other lines say rightly whether that one is above or below. The chores on her list stay as they were, unless the list is exactly an example, which is replaced. | Splitting the text into lines is only tested, and has the limit under "Semicolons". Keeping a corrected match is only tested too. | pasted.stet, ../catalog/examples.stet |
| A line's hours are a guess whenever the page recognizes two lengths in it, two periods, two different days, or another of the guesses under "Pasted times". | Recognizing them is only tested, and it misses some, such as "4h M-Sat" and "2 hours, 10 per year". That a plain line isn't taken for a guess is only tested too. | times.stet |
| Once a length and a period are read, the weekly hours are right to the nearest hundredth, or are a guess if that's outside 0.01 to 60. | Reading the length, and how often each period comes round, are only tested. | times.stet |

### Who does what

| What's proved | Where the proof stops | File |
|-|-|-|
| For each job, covered and uncovered hours add up to the hours that it's ranked by. | | fit.stet |
| Every chore is in exactly one place: with the hire, one helper, her or nobody. Covered, elsewhere and her own hours add up to the hours entered. | | week.stet |
| A chore that's marked as needing a qualification, by the catalog or by her, never goes to a hire or a helper who lacks it, whatever she chooses. | Which duties the catalog marks, and who holds each qualification, are only tested. | fit.stet, week.stet |
| A qualified hire covers just the chores that she gave to her hire, and those left to the page that are their usual work. She's left with just the chores that she keeps. | | fit.stet, week.stet |
| Each leftover chore goes to one helper who's qualified and does it as their usual work. It goes unpriced only if there's no such helper. No helper is idle or named twice. | Which helper gets it is only tested, and it needn't be the cheapest. | elsewhere.stet, week.stet |

### The ranking and the pay

| What's proved | Where the proof stops | File |
|-|-|-|
| The usual work offered adds up the parts of a job's usual week that her covered chores match, each once. | That each job's parts make 100% is tested, on the whole catalog. | fit.stet |
| Each occupation that covers some chore as its usual work is ranked once, by the weights and ties under "Decisions" below. A job never ranks below one that it beats on one bar and at least matches on the other, nor below a dearer one with the same bars. | That a dead heat keeps the catalog's order is only tested. | ranking.stet |
| A week's pay is the covered hours at the typical rate, to the nearest cent. The whole week's cost is the hire's pay plus each helper's. A year is 52 weeks, and a price is written with the right digits. | The whole week leaves out the unpriced hours. | fit.stet, week.stet, money.stet |
| A costly chore is named whenever taking off one chore that the best fit covers would give a best fit with a lower hourly rate. It's the one that saves the most. Keeping it, sending it outside or removing it makes the job that's named the best fit. | Chores that the best fit doesn't cover aren't considered. | costly.stet |
| The note's saving is the difference in hourly rates, on the hours that the cheaper job covers. When the note promises it, the hire's weekly pay falls by at least that, to within a cent. | The saving leaves out the helpers, so the whole week can save less, or cost more. | costly.stet |
| The note's second "whole week" is her list with the cheaper job as the hire, and just that chore sent outside. | | costly.stet |

### Minutes and the draft

| What's proved | Where the proof stops | File |
|-|-|-|
| Hours are rounded to the nearest minute, and written with the right digits and units. A chore never reads as no time, nor as whole hours unless it is. | | minutes.stet |
| The sum under the bar adds up, and each of its figures is exactly its chores' nearest minutes added up. | When the sum has units is only tested. | week_sum.stet |
| The draft asks for every qualification that its duties need, and no other. It has a line for each covered chore, and never says that one isn't part of the job. Its weekly time is those chores' nearest minutes added up. The text to copy has every line of the draft. | The title and pay in the draft are only tested. So are each duty's words, time and place in the order, and which other duties are ruled out. | draft.stet |

### The rest

**Checked by the compiler:** the page's code makes no request, and has no link or image whose address
could carry the list away (package.stet).

**Checked at run time:** a saved list is used only if it has no duty twice and its hours are in
range. Otherwise the example is shown, with no warning. Typed hours are held to the same range.

**Only tested:** the search, with each of the catalog's words as a singular and a plural, reading
hours and writing their decimals, the catalog's figures, saving, undo, which chore a button acts on,
and the layout, such as that no time is split across lines. site/src/plan.tests compares the whole
page with a plain model, step by step.

**Neither:** the message for a copy that the browser refuses, which the test browser can't bring
about. And browsers have no lock on their storage, so if two tabs save within a few milliseconds,
one change may be lost. A browser that's killed can lose its last minute of saves.

## Decisions where the brief is silent

- **Usual work offered** adds up the shares of an occupation's week whose duties are on the list and
  covered, however few hours they're given.
- **Overall rank** is twice the percentage of hours covered, plus the percentage of usual work
  offered. The owner can rank by either alone. Ties go to hours, then usual work, then lower pay.
- **The costly chore** is the one, of those that the best fit covers, whose removal saves the most
  each week. The saving is the difference in typical rates, on the hours that the cheaper job would
  cover. It doesn't count what it costs to have that chore done some other way, which the note's two
  whole weeks do. If the cheaper job would cover more hours, the note gives both jobs' hours and
  weekly pay in place of a saving.
- **The costly chore can be one that she gave to her hire,** even an extra. The note's "whole week
  now" is the best fit's, whichever title is on show.
- **The costly chore is judged by the hourly rate,** since the brief speaks of a costlier role. So
  it's named even if the week's pay would rise without it.
- **The costly chore is always one that the best fit covers,** even where dropping another would
  make a cheaper job the best fit.
- **A press enters any hours that she has typed.** If those change the costly chore, a press on the
  note does nothing else, and she sees the new note. Nor does a press on a button that they move.
- **Leftover chores** go first to the occupation that covers the most of their hours, and so on.
- **Each one's pay is rounded to a cent before the whole week is added up,** so the total matches the
  figures on the page.
- **A press under "Belongs elsewhere" keeps that title on show,** as "Add" does, even if another
  becomes the best fit.
- **A title that she chose stays on show when none is ranked,** and "Back to no hire" leaves it.
  Without a hire, a chore that she gave to her hire goes to the helpers.
- **"No helper is qualified" can stand under "Give to my hire",** since helpers take only their usual
  work, and the hire can take the chore as an extra.
- **The draft rules out** any duty that's at least 10% of the job's usual week and isn't offered.
- **The owner can add one qualification** to a chore, but can't waive the catalog's.
- **Only the catalog's duties can be listed.** With chores in free text, the page couldn't tell when
  two wordings meant the same one.
- **A chore that's on her list keeps its hours** when its duty is found or pasted again, and the page
  says so.
- **Of several pasted lines for one duty, the first whose time was read counts.** If none was read,
  the first counts, as a guess. The others say "Counted once, above" or "Counted once, below", and
  this follows any match that she corrects. Hours are never added together, and the chore takes the
  place in the list of the line that counts.
- **A chore takes from 0.01 to 60 hours a week.**
- **The first chore that she adds replaces an untouched example,** whether she searches, ticks,
  pastes or presses "Add" under "Their usual work". A picked duty gets its usual hours, even if the
  example had it, and the strip says that the example was cleared. One Undo brings it back. Until
  then no duty is marked "On your list", and "Browse all duties" ticks and counts none.
- **A list is her own when it's neither empty nor exactly an example.** So changing an example's
  hours, its qualifications or who does a chore, or removing one, makes it hers, and what she adds
  then joins it. If she puts it back just as it was, it's an example again.
- **"Start over" asks before it replaces her own list,** and gives the chores and weekly hours that
  would go. "Keep my list" has the focus, and that or Escape changes nothing. Agreeing can be undone.
  If another tab has changed her list by then, she's asked again, with the new figures.
- **"Start my own list" never asks,** since it only ever clears an example.
- **A pasted line keeps its corrected match** if she goes back or closes the dialog, until the line
  is changed or the list is added.
- **A pasted number with no unit is hours, and unknown words leave a time weekly.** The words can't
  tell "till, 4 a day" from "emails, 10 a day", and she sees each weekly figure before it's added.
- **Unfinished typing isn't saved.** A reload loses hours that are typed but not entered, and a
  pasted list that isn't added yet. Adding one clears its text, with any lines left out.
- **The search joins the halves of a word that it knows,** so "stock take" is "stocktake".
- **Pay is made up,** in dollars, for the covered hours and 52 weeks, with no overtime or taxes.

## The code

In site/src, catalog/ has the duties, their wordings and the occupations. rules/ has plain functions
and their claims, plan.stet has the state, and views/ draws it. Tests and styles sit beside their
files. proofs/ keeps the proofs that took a long search.

It uses Stet's look, combobox, menus, tabs, dialog, toasts, tooltips, icons, undo and data table.
These parts were left out:

- extra/fuzzy needs every typed letter to be in one name, which suits file names but not "I need
  someone to mop". The search compares stems of words instead.
- MultiSelect's chips have no room for each chore's hours and qualifications.
- The data table draws the comparison. The chores, the ranking and the pasted lines are lists of
  controls in a fixed order, with nothing to sort or filter.
- extra/sortable and extra/panes have nothing to do here, since the order of chores doesn't matter
  and the columns have to stack on a phone.
