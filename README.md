# What to Call the Job

This page is for a shop owner who has a list of chores and no idea what job to advertise. It ranks
28 made-up occupations against her list, and shows sample pay. It says which chores belong
elsewhere, points out the one that raises the pay, adds up what the whole week costs, and drafts a
duty list for the ad. There's no server, and her list is saved in the browser.

A *duty* is one of the 58 kinds of work in the page's catalog, and a *chore* is a duty on her list,
with its weekly hours. The *hire* is the title on the sign, and *helpers* are the occupations that
could take what the hire leaves.

## Running it

The page is written in Stet, and needs Node 22.15 or later. Run these from the project's top.

    stet run --watch    # serves it at http://127.0.0.1:8080
    stet test           # runs the tests, some of which need Chromium
    stet prove          # proves the claims
    stet release        # writes the site to site/dist

## From a list of chores to an ad

1. Open the page. A first visit shows a gift shop as an example, which your own chores will replace.
2. Press **Paste a list**, paste these lines, and press **Match to duties**.

       work the till 12h
       stock the shelves 3h 20m
       mop 20 min a day
       do the books 2h
       Instagram

3. Check each line's duty and hours. The mopping is "1.67 hours a week". Instagram had no time, so
   it's "3 hours a week, as a guess". Press **Add 5 chores**.
4. Read the ranking. Each title has two bars, for your hours that it covers and for how much of its
   usual work you'd offer. Shop Administrator is first, at $24 an hour, and the note under it says
   that "Keep the books" raises the pay.
5. Press **Get outside help** in that note. The best fit is now Shop Assistant, at $280.50 a week.
   With a Social Media Assistant and a Bookkeeper for the rest, the whole week costs $396.50.
6. Open **Draft duty list**, type "Bramble" as your shop's name, and press **Copy**. You get this:

       Shop Assistant wanted at Bramble
       17 hours a week, at $15 to $19 an hour

       What you'll do each week
       - Run the register (12 hours)
       - Stock the shelves (3 h 20 min)
       - Sweep and mop the floors (1 h 40 min)

       Not part of this job
       - Help customers choose

You can also search for a chore in everyday words, such as "hoover", or tick it under **Browse all
duties**. On your list, the ribbon marks a chore as needing a qualification, and the menu under its
name says who does it. Press any title to look at that job, and **Download** to get its draft as a
file.

## The rules that must always hold

| | Rule | How we know |
|-|-|-|
| 1 | A duty is on her list once, whichever wordings it's found under. | It's proved that no duty is listed twice, and that adding one again changes nothing. Which duty some words mean is only tested, and the search makes mistakes. |
| 2 | Every hour that she enters is in exactly one place: with the hire, one helper, her or nobody. | It's proved, and so is that each job's covered and uncovered hours add up to those that it's ranked by. |
| 3 | A chore that needs a qualification never goes to a hire or a helper who lacks it, whatever she chooses. | It's proved. Which duties the catalog marks, and who holds each qualification, are only tested. |
| 4 | A chore that she keeps or sends outside is never in the hire's hours, pay or duties. | It's proved. |
| 5 | The whole week's cost is exactly the hire's pay plus each helper's. | It's proved. |
| 6 | A guess never wins over a time that was read for the same duty in the same paste. | It's proved. Reading each line is only tested. |
| 7 | A chore's time in minutes is less than a minute away from its hours. | It's proved. |
| 8 | Every total in the sum under the week's bar, and in the draft, is exactly its chores' shown times added up. | It's proved. |
| 9 | Minutes are only for show. The saved list, the ranking and every price use the hours as entered. | It's proved for the ranking and the pay, and only tested for saving. |
| 10 | A button never changes a chore other than the one that it stood by when she pressed. | It's only tested. |

### What else is proved

The proofs hold for every list, and for any catalog that has no pay below zero. They all have three
gaps. They start from the duties and hours on her list, and not from her words. They cover the
working out, so it's only tested that the page gives each rule the right values and draws its answer
in the right place. And they don't rule out a crash or a hang.

The later sections give the rules that this table names. Its files are in site/src/rules.

| Subject | What's proved | Where the proof stops |
|-|-|-|
| Her list (chores.stet, ../catalog/examples.stet) | Changing a chore's hours, its qualification or who does it changes nothing else. Picking a duty replaces an untouched example, and on any other list leaves every chore as it was, and adds the duty if it's new. | |
| Starting over (../app.stet) | Her own list is replaced only after she has said yes. | Telling her list from an example here, asking again, and that a yes does start over are only tested. The proof takes Stet's model of a page on trust. |
| Pasting (pasted.stet) | A paste adds just what its review promises, from the line that counts for each duty. The other lines say rightly whether that one is above or below. Her own chores stay as they were. | Splitting the text into lines, and keeping a corrected match, are only tested. |
| Pasted times (times.stet) | A line is a guess whenever the page recognizes one of the reasons for that. Otherwise its length and period give the right weekly hours, or a guess if those are out of range. | Recognizing the reasons is only tested, and misses some. Reading a length, how often each period comes round, and that a plain line isn't taken for a guess are only tested too. |
| Who does what (fit.stet, week.stet, obstacles.stet) | A qualified hire covers just the chores that her choices give them, and she's left with just those that she keeps. "You keep it", "Outside help" and "Not qualified" are each picked just when they're true, with her choice first. | |
| Helpers (elsewhere.stet) | Each leftover chore goes to one helper who does it as their usual work, and is unpriced only if no such helper is qualified. No helper is idle or named twice. | Which helper gets it is only tested. |
| The ranking (fit.stet, ranking.stet) | The usual work offered counts each covered share once. Each title that should be ranked is there once, by the weights and ties. It's never below one that it beats on one bar and at least matches on the other, nor below a dearer one with the same bars. | That each job's shares make 100%, and the order in a dead heat, are only tested. |
| Pay (fit.stet, week.stet, money.stet) | Each weekly pay is right to the nearest cent, a year is 52 weeks, and a price is written with the right digits. | |
| The costly chore (costly.stet) | It's named whenever there is one, and no other would save more. Keeping it, sending it outside or removing it makes the job that's named the best fit. Its saving and the week with the cheaper job are right, and the hire's pay falls by at least a promised saving, to within a cent. | |
| Minutes (minutes.stet) | Hours are rounded to the nearest minute, and written with the right digits and units. A chore never reads as no time, nor as whole hours unless it is. | When the sum has units is only tested. |
| The draft (draft.stet) | It asks for every qualification that its duties need, and no other. It has a line for each covered chore, and never rules one out. The text to copy has every line. | Its title and pay are only tested. So are each duty's words, time and place in the order, and which other duties are ruled out. |

### What isn't proved

- **The compiler checks** that the page makes no request, and has no link or image whose address
  could carry the list away (package.stet).
- **The page checks as it runs** that a saved list has no duty twice, and that saved and typed hours
  are in range.
- **Only tests check** the search, reading hours and writing their decimals, the catalog's figures,
  saving, Undo, which title is on show, and the layout. The search is tried with each of the
  catalog's words as a singular and a plural. site/src/plan.tests compares the whole page with a
  plain model, step by step.
- **Nothing checks** the message for a copy that the browser refuses, since the test browser can't
  bring that about.

## The other rules, and the limits

### Her list

- Only the catalog's duties can be listed, since with free text the page couldn't tell when two
  wordings meant the same chore.
- A chore takes from 0.01 to 60 hours a week. A duty that she picks starts at its usual hours.
- A chore keeps its hours when its duty is found or pasted again, and the page says so.
- She can add one qualification to a chore, but can't waive the catalog's.
- The last 200 changes to the list can be undone, until the page is reloaded or another tab saves.

### Examples and starting over

- A list is her own when it's neither empty nor exactly an example. So any change to an example's
  chores makes it hers, and putting it back just as it was makes it an example again.
- The first chore that she adds replaces an untouched example, whether she searches, ticks, pastes or
  presses "Add" under "Their usual work". None of the example's hours are kept, and one Undo brings
  it back. After a pick, the strip above the list says that the example was cleared.
- While the list is an example, no duty is marked "On your list", and "Browse all duties" ticks and
  counts none.
- "Start my own list" clears an example, and never asks.
- "Start over" asks before it replaces her own list, and gives the chores and weekly hours that would
  go. "Keep my list" has the focus, and that or Escape changes nothing. Agreeing can be undone. If
  another tab has changed her list by then, she's asked again, with the new figures.

### Finding a duty

A singular and its plural find the same duty, whether they're searched for or pasted. So do a
contraction and its words written out, with a straight or a curly apostrophe. The search also joins
the halves of a word that it knows, so "stock take" is "stocktake". There are three exceptions:

- "Books", "filings" and "takings" don't mean "book", "filing" and "taking". Nor is "IDs" taken for
  "ID", which is also how "I'd" is typed in a hurry.
- A plural isn't joined as half of a word, so "check out" is "checkout" but "checks out" isn't.
- Words that tell a pasted line's time aren't searched for, such as "times" in "3 times" and
  "quarterly" in "quarterly filing".

**Check each match,** since the search compares words and doesn't understand them. It takes no
notice of "not" or of the order of words, and knows only the irregular plurals that the catalog uses.
So it can pick the wrong duty, as "bill customers" finds "Help customers choose". A wrong match can
count a chore twice, or lose its qualification.

### Pasting a list

Of several lines for one duty, the first whose time was read counts. If none was read, the first
counts, as a guess. The others say "Counted once, above" or "Counted once, below", and this follows
any match that she corrects. Hours are never added together, and the chore takes its place in the
list from the line that counts.

A line keeps its corrected match if she goes back or closes the dialog, until the line is changed or
the list is added. Adding the list clears its text, along with any lines that were left out.

A semicolon between two chores starts a new line, and one between a chore and its time reads as a
comma does. A part is a chore if it has any word that isn't about time, whether or not the catalog
knows it. Any other part joins the chore before it, or else the next. The words about time are the
lengths, periods, days and guesses of the next section, and those that go around them, such as
"once", "about" and "only". So is the word after "before", "after", "during", "until", "per", "each"
or "every". The page knows these from lists, which gives it two limits:

- Any other word cuts a time off. "Stocktake 26 hours; with Sam once a year" is two lines, so the
  stocktake is 26 hours a week, and isn't marked as a guess. "Mop 20 min; daily at closing" is two
  lines as well. A comma always keeps them together.
- A chore that has only such words is taken for a time, as in "till 4h; after sales". A line of its
  own always keeps it apart.

### Pasted times

A line's time is read when it gives one length, such as "2h", "1h 30m" or "1:45", and at most one of
these periods, before or after it. With no period, it's weekly.

| Period | Times a year |
|-|-|
| a day, morning, afternoon, evening, night or weekday; daily, nightly, on weekdays | 260 |
| a week, wk; weekly | 52 |
| every 2 weeks, every two weeks, every other week, a fortnight; fortnightly | 26 |
| a month, mo; monthly | 12 |
| a quarter; quarterly | 4 |
| a year, yr; yearly, annually | 1 |

"An", "per", "each", "every" or "/" can stand for "a". The weekly hours are the length, times that
number, over 52, rounded half up to a hundredth. "Day", "morning" and the like aren't periods by
themselves, so "the day's takings 2h" and "close up at night 2h" are weekly.

A number with no unit is in hours if it ends the line or only a period follows it, unless it's marked
as a date or an amount, as in "Dec 31", "$50" or "20%". "8:30" is a length unless it's marked as a
time of day.

A line gets its duty's usual hours, marked as a guess, when it has:

- no length, or one that comes to less than 0.01 or more than 60 hours a week;
- two lengths, two periods, or the names of two or more days;
- a range, a fraction, or a time of day (a number after "at", "by", "from", "until", "before" or
  "after", or with am or pm), even with marks or "about" in it, as in "at about 8:30";
- "per", "each" or "every" with anything that isn't in the table, even "every Saturday";
- a part of the year that the page knows, such as "month-end", "January", "winter" or "Christmas";
- another way that it knows to say how often, such as "biweekly", "twice a week", "mornings" or
  "qtrly".

**Check each weekly figure before you add it,** since these mistakes aren't marked as guesses. The
last two are known bugs.

- A count or a clock time with no unit is taken for hours, since the words can't tell "till, 4 a day"
  from "emails, 10 a day". The second is 50 hours a week, and "lock up 17:30" is 17.5.
- Words that the page doesn't know as a time are taken for the chore, and leave the time weekly.
  That happens in "stocktake 26 hours at Diwali" and "mop 20 min in the morning".
- One day's name changes nothing, so "till 4h a day on Saturday" counts five days.
- **Some guesses are missed.** "Workshops 2 hours, 10 per year" is 0.04 hours a week, "pack orders 2
  hours (20 a day)" is 11.67, and "till 4h M-Sat" is 4.
- **"Till" is confused with "until".** "Bake till 9:30" is 9.5 hours on the register, and "(1) till
  20h" is left out.

### Who does each chore

| Choice | Who gets the chore |
|-|-|
| Let the page decide | The hire gets it if it's their usual work and they're qualified, and otherwise the helpers do. New chores, the examples and lists that were saved without a choice have this. |
| My hire | Any title that's qualified gets it, at its own rate. Outside their usual work it's an *extra*. If the title isn't qualified, or there's no hire, the helpers get it. |
| Outside help | The helpers get it, and one of them may have the same title as the hire. |
| Me | The owner does it, at no cost, and it's listed under "You keep". |

A choice is saved, and is one step of Undo. It stays when the chore's hours or qualification change,
or its duty is found again. Under "Belongs elsewhere", one press keeps a chore, or gives it to a hire
who's qualified.

Helpers are picked for all the leftover chores together, and take only usual work that they're
qualified for. The first is the occupation that covers the most of those hours, and so on, so they
needn't be the cheapest. "No helper is qualified" can stand under "Give to my hire", since the hire
can take an extra.

### The ranking and the title on show

- The ranking and the costly chore are worked out as though her own and the outside chores weren't
  listed.
- A title is ranked if it covers some chore as its usual work, and not for extras alone. If none is
  ranked, the page says why, and shows the week without a hire.
- The usual work offered adds up the shares of an occupation's week whose duties are listed and
  covered, however few hours they're given. An extra adds nothing to it.
- The overall rank is twice the percentage of hours covered, plus the percentage of usual work
  offered. She can rank by either alone. Ties go to hours, then usual work, then lower pay, and then
  the catalog's order.
- The sign has the best fit until she chooses another title. That one stays until she goes back,
  ranks another way, starts over, adds a pasted list, picks her first chore or reloads. It stays even
  when none is ranked, and "Back to no hire" then leaves it.
- "Add" under "Their usual work", or a press under "Belongs elsewhere", keeps the title on show even
  if another becomes the best fit.

### Pay and the costly chore

- Pay is made up, in dollars, with no overtime or taxes. A week's pay is the covered hours at the
  typical rate, and a year is 52 weeks. The page warns when the hire has more than 40 hours.
- Each one's pay is rounded to a cent before the whole week is added up. That cost leaves out the
  hours that nobody is qualified for, which are named as not priced wherever it appears.
- A chore is costly if the best fit covers it, and taking it off would give a best fit with a lower
  hourly rate. That goes even for one that she gave to her hire, and even if the week's pay would
  rise. A chore that the best fit doesn't cover is never named.
- The note names the one that saves the most each week. The saving is the difference in typical
  rates, on the hours that the cheaper job would cover. If that job would cover more hours, the note
  gives both jobs' hours and weekly pay in place of a saving.
- The saving leaves out the helpers, so the whole week can save less, or cost more. The note gives
  the whole week's cost with the best fit, whichever title is on show, and then with the cheaper job
  and just that chore sent outside.
- A press enters any hours that she has typed. It does nothing else if they move the button, or if
  it's on the note and they change the costly chore. She then sees the new note.

### Hours and minutes

Three places give a time in hours and minutes: the sum under the week's bar, each chore under "This
job covers", "Belongs elsewhere" and "You keep", and the draft. Everything else has decimals.

- A time reads as "1 h 40 min" or "41 min", and never breaks across two lines. Whole hours are "10 h"
  beside a chore, and "10 hours" in the draft.
- A sum of whole hours reads "23 covered + 3 elsewhere = 26 hours a week". If any of its figures has
  minutes, each has its unit, as in "23 h covered + 1 h 30 min elsewhere = 24 h 30 min a week".
- Each chore is rounded to the nearest minute by itself, and reads the same wherever it goes. So a
  total can differ from the decimals by up to 24 seconds for each chore. Chores of 10.33, 3.33 and
  2.33 hours are 15.99 on her list, and "16 hours" in the sum and the draft.

### The draft

The draft is the same whether it's read, copied or downloaded, and treats an extra as it does any
other duty. Under "Not part of this job" it rules out each duty that's at least 10% of the job's
usual week and isn't offered, which can be a chore that she keeps or sends outside.

### Saving and browsers

- Unfinished typing isn't saved. A reload loses hours that are typed but not entered, and a pasted
  list that isn't added yet.
- If a saved list can't be used, the example is shown in its place, with no warning.
- Browsers have no lock on their storage, so if two tabs save within a few milliseconds, one change
  may be lost. A browser that's killed can lose its last minute of saves.
- Stet's pages are experimental, and this one has only been tried in Chromium.
- **High contrast (forced colors) has a known bug.** The chosen title can't be read in the ranking,
  and the bars aren't drawn.

## The code

In site/src, catalog/ has the duties, their wordings and the occupations, and rules/ has plain
functions and their claims. plan.stet holds her list, on_show.stet holds the title on show, and
views/ draws them. To follow a pasted line, start at rules/pasted_lines.stet. The words about time
are in rules/time_words.stet, and the search's scores are in rules/search.stet. At the project's top,
proofs/ keeps the proofs that took a long search.

Styles and tests sit beside their files. A test of the page goes beside the view or the state that
it's mainly about, so the sum's tests are in views/week_bar.tests. Four subjects cross the views, and
have their own files: layout.tests, presses.tests, saving.tests and undo.tests. The page's tests
share what she does through owner.tests, and what she sees through screen.tests. app.tests runs the
example above.

Keep each spec function, and the model in plan.tests, apart from the code that it checks, even where
it looks like a copy. Otherwise one slip would change both.

The page uses Stet's look, combobox, menus, tabs, dialog, toasts, tooltips, icons, undo and data
table. It leaves out these parts:

- extra/fuzzy needs every typed letter to be in one name, which suits file names but not "I need
  someone to mop". The search compares stems of words instead.
- MultiSelect's chips have no room for each chore's hours and qualifications.
- The data table draws only the comparison. The chores, the ranking and the pasted lines are lists of
  controls in a fixed order, with nothing to sort or filter.
- extra/sortable and extra/panes have nothing to do here, since the order of chores doesn't matter
  and the columns have to stack on a phone.
