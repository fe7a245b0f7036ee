# What to Call the Job

A page for a shop owner who has a list of chores and no idea what job to advertise. It ranks 28
made-up occupations against her list, shows sample pay, says which chores belong elsewhere, points
out the one that raises the pay, adds up what the whole week costs, and drafts a duty list for the
ad.

It's written in Stet, whose pages are experimental, and it has only been tried in Chromium. There's
no server, and the list is saved in the browser.

    stet run --watch    # serves it at http://127.0.0.1:8080 (needs Node 22.15 or later)
    stet test           # runs the tests
    stet prove          # proves the claims
    stet release        # writes the site to site/dist

## Using it

1. **List your chores.** Search in everyday words ("hoover", "the till"), tick them from all 58
   duties, or paste a list that you already have. Give each its weekly hours. The ribbon marks a
   chore as needing a qualification, and the menu under its name says who does it. The last 200
   changes to the list can be undone, until the page is reloaded or another tab saves.
2. **Read the ranking.** Each title has two bars: your hours that it covers, and how much of its
   usual work you'd offer. The note under the first title names the costly chore, if there is one.
3. **Look at a job.** See its pay, who could take the rest and what the whole week costs, and copy
   or download the duty list.

The first visit shows an example. The first chore that you add replaces it, and "Start my own list"
clears it.

## Who does each chore

| Choice | Who gets the chore |
|-|-|
| Let the page decide | The hire, if it's their usual work and they're qualified. Otherwise the helpers. New chores, the examples and lists from before there was a choice have this. |
| My hire | Any title that's qualified, at its own rate. Outside their usual work it's an *extra*, which adds nothing to the usual work offered. A title that isn't qualified leaves it to the helpers. |
| Outside help | The helpers, one of whom may have the same title as the hire. |
| Me | The owner, at no cost. It's listed under "You keep". |

A choice is saved, is one step of Undo, and stays when the chore's hours or qualification change or
its duty is found again. Under "Belongs elsewhere", one press keeps a chore, or gives it to a hire
who's qualified.

- **Helpers** are picked for all the leftover chores together, and take only usual work that they're
  qualified for.
- **The ranking and the costly chore** are worked out as though her own and the outside chores
  weren't listed. A title that would cover only extras isn't ranked. If none is ranked, the page says
  why, and shows the week without a hire.
- **The whole week's cost** is the hire's weekly pay plus each helper's, and a year is 52 of those.
  Wherever it appears, hours that nobody is qualified for are named as not priced.
- **The costly note** gives that cost now, and with the cheaper job and the chore sent to outside
  help, even if that's more.
- **The draft** treats extras as it does any other duty. "Not part of this job" can name a chore that
  she keeps or sends outside.

These must always hold:

- Every hour that she enters is in exactly one place: with the hire, one helper, her or nobody. The
  whole week's cost is exactly the pay shown for the hire and the helpers.
- A chore that she keeps or sends outside is never in the hire's hours, pay or duties.
- No choice gives a chore to a hire or a helper who lacks its qualification.

## Hours and minutes

Three places give a time in hours and minutes, to the nearest minute: the sum under the week's bar,
each chore under "This job covers", "Belongs elsewhere" and "You keep", and the draft, whether it's
read, copied or downloaded. Everything else has decimals, and pay comes from the hours on her list.

- **The forms** are "1 h 40 min" and "41 min". Whole hours are "10 h" beside a chore, and "10 hours"
  in the draft. A time never breaks across two lines.
- **A sum of whole hours** reads "23 covered + 3 elsewhere = 26 hours a week". If any of its figures
  has minutes, each has its unit, as in "23 h covered + 1 h 30 min elsewhere = 24 h 30 min a week".
- **The sum always adds up,** as the brief requires, though the nearest minutes don't always: 0.69 and
  0.69 hours are 41 minutes each, and 83 together. Then "elsewhere" or "yours" is rounded the other
  way, whichever that leaves closer, and "elsewhere" in a tie. The total and the covered time, which
  is also the draft's, are always the nearest minute. So a lone chore of 0.01 hours can read "1 min"
  where the sum has "0 h" for it.
- **Each chore is rounded by itself,** so it reads the same wherever it goes. The chores under a
  heading or in the draft can therefore add up to a little more or less than their total.

These must always hold:

- A time that's shown is less than a minute away from the hours that it stands for.
- Minutes are only for show. The saved list, the ranking and every price use the hours as entered.

## Pasted times

A semicolon between two chores starts a new line, but one between a chore and its time doesn't.

A line's time is read when it gives one length, such as "2h", "1h 30m" or "1:45", and at most one of
these periods, before or after it. With no period, it's weekly.

| Period | Times a year |
|-|-|
| a day, morning, afternoon, evening, night or weekday; daily, nightly, on weekdays | 260 |
| a week, wk; weekly | 52 |
| every 2 weeks, every two weeks, every other week, a fortnight; fortnightly | 26 |
| a month, mo; monthly | 12 |
| a quarter; quarterly | 4 |
| a year, yr; yearly, annually | 1 |

"An", "per", "each", "every" or "/" can stand for "a". The weekly hours are the length, times that
number, over 52, rounded half up to a hundredth.

**The rest are guesses.** A line gets its duty's usual hours, marked as a guess, when it has:

- no length, or one that comes to less than 0.01 or more than 60 hours a week;
- two lengths, two periods, or the names of two or more days;
- a range, a fraction, or a time of day (a number after "at", "by", "from", "until", "before" or
  "after", or with am or pm), even with marks or "about" in it, as in "at about 8:30";
- "per", "each" or "every" with anything that isn't in the table, even "every Saturday";
- a part of the year, such as "month-end", "January", "winter" or "Christmas";
- another way to say how often, such as "biweekly", "twice a week", "mornings" or "qtrly".

The page knows those last two kinds from lists, in site/src/rules/doubts.stet, and takes other words
for the chore.

A number with no unit is in hours if it ends the line, or only a period follows it, unless it's
marked as a date or an amount, as in "Dec 31", "$50" or "20%". "8:30" is a length unless it's marked
as a time of day. "Day", "morning" and the like aren't periods by themselves, so "the day's takings
2h" and "close up at night 2h" are weekly.

**Check each weekly figure before you add it,** since these aren't marked as guesses:

- **A count or a clock time with no unit is taken for hours.** "Answer emails, 10 a day" is 50 hours
  a week, and "lock up 17:30" is 17.5.
- **Words that the page doesn't know leave a time weekly.** "Stocktake 26 hours at Diwali" is 26
  hours a week.
- "Mop 20 min in the morning" is weekly too, and "till 4h a day on Saturday" counts five days.

## The rules that it keeps

These are proved for every list and any catalog of occupations, for calls that return. The files are
in site/src/rules.

| What's proved | Where the proof stops | File |
|-|-|-|
| For each job, covered and uncovered hours add up to the hours that it's ranked by. | | fit.stet |
| Every chore is in exactly one place: with the hire, one helper, her or nobody. Covered, elsewhere and her own hours add up to the hours entered. | The blocks of the week's bar are only tested. | week.stet |
| The sum's minutes add up. Its total and its covered time are the nearest minute. The other two are less than a minute out, and are the nearest too whenever those add up. | Which of the two gets an odd minute, and when the sum has units, are only tested. | week_sum.stet |
| Hours are rounded to the nearest minute, and a time is written with the right digits and units. A chore never reads as no time, nor as whole hours unless it is. | That each chore and the draft are given the right hours to write, and that no time is split across lines, are only tested. | minutes.stet |
| She's left with just the chores that she keeps, and nobody else gets those. The hire gets none that she sends outside. No choice gives a chore to a hire or a helper who lacks its qualification. | | week.stet |
| The whole week's cost is the hire's weekly pay plus each helper's, and a year's is 52 of those. A chore goes unpriced only if no helper could take it. | That unpriced hours are named beside each cost is only tested. | week.stet |
| A duty that's marked as needing a qualification, by the catalog or by the owner, is covered only by occupations that have it. | Which duties the catalog marks, and who covers those, are only tested. | fit.stet |
| A hire covers a chore exactly when they're qualified for it, and she has either given it to her hire, or left it to the page and it's their usual work. A helper covers one exactly when they're qualified and it's their usual work. | Which chores are marked as extras is only tested. | fit.stet |
| No duty is on the list twice, and adding one again changes nothing. Changing a chore's hours, qualification or who does it changes nothing else. | Which duty some words mean is only tested. Words that the search mistakes for another duty add that one, so she has to check each match. | chores.stet |
| Picking a duty while the list is exactly an example leaves that one chore, at its usual hours. On any other list, every chore stays as it was, and the duty joins them if it's new. | That the search, the ticks and "Add" all pick this way, and what they mark as hers, are only tested. | ../catalog/examples.stet |
| No control starts over unless a check has found no list of her own, or she has said yes to a question. | That check, what the question says, asking again after another tab's change, and that a yes does start over, are only tested. The proof takes Stet's model of a page on trust. | ../app.stet |
| The usual work offered is the sum of the shares whose duties are covered, and never more than all of them. | That each occupation's shares make 100% is tested, on the whole catalog. | fit.stet |
| The ranking has each occupation that covers something as its usual work, once, in the order of the weights and ties that are given below. A job never ranks below one that it beats on one bar and at least matches on the other, nor below a dearer one with the same bars. | That a dead heat keeps the catalog's order is only tested. So is that the page leaves her own and the outside chores out of the list that it ranks by. | ranking.stet |
| A week's pay is the covered hours at the typical rate, to the nearest cent, and a year's is 52 of those. A price is written with the right digits. | It says nothing of a rate below zero. That the catalog has none is tested. | fit.stet, money.stet |
| Keeping the costly chore, sending it outside or taking it off the list makes the cheaper job that's named the best fit. If taking off any one chore that the best fit covers would do that, a chore is named, and no other of those saves more. | Chores that the best fit doesn't cover aren't considered. | costly.stet |
| The note's second week has the cheaper job as the hire, and her list with just that chore sent outside. | That its first week is the best fit's is only tested. | costly.stet |
| The saving is the difference in rates on the cheaper job's hours. One that the note promises is never more than a cent above the fall in the week's pay. | The same holds here about rates below zero. | costly.stet |
| Each leftover chore goes to exactly one helper who can take it, or is unplaced because no helper could. No helper is idle or named twice, and the hours add up. | Which of several helpers gets it is only tested. | elsewhere.stet |
| The draft asks for every qualification that its duties need, and no other. It has a line for each covered chore, and never says that one isn't part of the job. The text to copy has every line of the draft. | The headline, the terms, the wording, times and order of the duties' lines, and which other duties are ruled out are only tested. | draft.stet |
| A paste adds just the chores that its review promises: the first line for each duty that isn't listed yet, with that line's hours, or the usual ones for a guess. The chores that were listed stay as they were, unless they're exactly an example, which is replaced. | Splitting the text into lines, matching them to duties and keeping a corrected match are only tested. | pasted.stet, ../catalog/examples.stet |
| A pasted line is a guess if it has two lengths, two periods, two different days or a doubt, anywhere in it. A length or a doubt that starts inside a length or a period, as "30m" does in "1h 30m", doesn't count. | Splitting a line into words, and which words make a length, a period, a day or a doubt, are only tested. So is that a plain line isn't taken for a guess. | times.stet |
| A length and period that were read give the nearest hundredth of a weekly hour, or a guess if that's outside 0.01 to 60. | The minutes in a length, and how often each period comes round, are only tested. | times.stet |

**Checked by the compiler:** the page's code makes no request, and has no link or image whose address
could carry the list away (package.stet).

**Checked at run time:** a saved list is used only if it has no duty twice and its hours are in
range. Otherwise the example is shown, with no warning. Typed hours are held to the same range.

**Only tested:** the search, reading hours and writing their decimals, the catalog's figures,
saving, undo, which values the page gives to the rules, and everything that's drawn.
site/src/plan.tests compares the whole page with a plain model, step by step.

**Neither:** the message for a copy that the browser refuses, which the test browser can't bring
about. And browsers have no lock on their storage, so if two tabs save within a few milliseconds,
one change may be lost. A browser that's killed can lose its last minute of saves.

## Decisions where the brief is silent

- **Usual work offered** adds up the shares of an occupation's week whose duties are on the list and
  covered, however few hours they're given.
- **Overall rank** is twice the percentage of hours covered, plus the percentage of usual work
  offered. The owner can rank by either alone. Ties go to hours, then usual work, then lower pay.
- **The costly chore** is the one, of those that the best fit covers, whose removal saves the most
  each week. The saving is the difference in typical rates, on the hours that the cheaper job would
  cover. It doesn't count what it costs to have that chore done some other way, which the note's two
  whole weeks do. If the cheaper job would cover more hours, the note gives both jobs' hours and
  weekly pay in place of a saving.
- **The costly chore can be one that she gave to her hire,** even an extra. The note's "whole week
  now" is the best fit's, whichever title is on show.
- **The costly chore is judged by the hourly rate,** since the brief speaks of a costlier role. So
  it's named even if the week's pay would rise without it.
- **The costly chore is always one that the best fit covers,** even where dropping another would
  make a cheaper job the best fit.
- **Leftover chores** go first to the occupation that covers the most of their hours, and so on.
- **Each one's pay is rounded to a cent before the whole week is added up,** so the total matches the
  figures on the page.
- **A press under "Belongs elsewhere" keeps that title on show,** as "Add" does, even if another
  becomes the best fit.
- **A title that she chose stays on show when none is ranked,** and "Back to no hire" leaves it.
  Without a hire, a chore that she gave to her hire goes to the helpers.
- **"No helper is qualified" can stand under "Give to my hire",** since helpers take only their usual
  work, and the hire can take the chore as an extra.
- **The draft rules out** any duty that's at least 10% of the job's usual week and isn't offered.
- **The owner can add one qualification** to a chore, but can't waive the catalog's.
- **Only the catalog's duties can be listed.** With chores in free text, the page couldn't tell when
  two wordings meant the same one.
- **A duty that's found again keeps its first hours,** in a pasted list too, and the page says so.
- **A chore takes from 0.01 to 60 hours a week.**
- **The first chore that she adds replaces an untouched example,** whether she searches, ticks,
  pastes or presses "Add" under "Their usual work". A picked duty gets its usual hours, even if the
  example had it, and the strip says that the example was cleared. One Undo brings it back. Until
  then no duty is marked "On your list", and "Browse all duties" ticks and counts none.
- **A list is her own when it's neither empty nor exactly an example.** So changing an example's
  hours, its qualifications or who does a chore, or removing one, makes it hers, and what she adds
  then joins it. If she puts it back just as it was, it's an example again.
- **"Start over" asks before it replaces her own list,** and gives the chores and weekly hours that
  would go. "Keep my list" has the focus, and that or Escape changes nothing. Agreeing can be undone.
  If another tab has changed her list by then, she's asked again, with the new figures.
- **"Start my own list" never asks,** since it only ever clears an example.
- **A pasted line keeps its corrected match** if she goes back or closes the dialog, until the line
  is changed or the list is added.
- **A pasted number with no unit is hours, and unknown words leave a time weekly.** The words can't
  tell "till, 4 a day" from "emails, 10 a day", and she sees each weekly figure before it's added.
- **Unfinished typing isn't saved.** A reload loses hours that are typed but not entered, and a
  pasted list that isn't added yet. Adding one clears its text, with any lines left out.
- **The search joins the halves of a word that it knows,** so "stock take" is "stocktake".
- **Pay is made up,** in dollars, for the covered hours and 52 weeks, with no overtime or taxes.

## The code

In site/src, catalog/ has the duties, their wordings and the occupations. rules/ has plain functions
and their claims, plan.stet has the state, and views/ draws it. Tests and styles sit beside their
files. proofs/ keeps the proofs that took a long search.

It uses Stet's look, combobox, menus, tabs, dialog, toasts, tooltips, icons, undo and data table.
These parts were left out:

- extra/fuzzy needs every typed letter to be in one name, which suits file names but not "I need
  someone to mop". The search compares stems of words instead.
- MultiSelect's chips have no room for each chore's hours and qualifications.
- The data table draws the comparison. The chores, the ranking and the pasted lines are lists of
  controls in a fixed order, with nothing to sort or filter.
- extra/sortable and extra/panes have nothing to do here, since the order of chores doesn't matter
  and the columns have to stack on a phone.
