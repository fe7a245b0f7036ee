# What to Call the Job

A page for a shop owner who has a list of chores and no idea what job to advertise. It ranks 28
made-up occupations against her list, shows sample pay, says which chores belong elsewhere, points
out the one that raises the pay, and drafts a duty list for the ad.

It's written in Stet, whose pages are experimental, and it has only been tried in Chromium. There's
no server, and the list is saved in the browser.

    stet run --watch    # serves it at http://127.0.0.1:8080 (needs Node 22.15 or later)
    stet test           # runs the tests
    stet prove          # proves the claims
    stet release        # writes the site to site/dist

## Using it

1. **List your chores.** Search in everyday words ("hoover", "the till"), tick them from all 58
   duties, or paste a list that you already have. Give each its weekly hours. The ribbon marks a
   chore as needing a qualification. The last 200 changes to the list can be undone, until the page
   is reloaded or another tab saves.
2. **Read the ranking.** Each title has two bars: your hours that it covers, and how much of its
   usual work you'd offer. The note under the first title names the costly chore, if there is one.
3. **Look at a job.** See its pay and who could take the rest, and copy or download the duty list.

The first visit shows an example. "Start my own list" clears it.

## Pasted times

A line's time is read when it gives one length, such as "2h", "1h 30m" or "1:45", and at most one of
these periods, before or after it. With no period, it's weekly.

| Period | Times a year |
|-|-|
| a day, morning, afternoon, evening, night or weekday; daily, nightly, on weekdays | 260 |
| a week, wk; weekly | 52 |
| every 2 weeks, every two weeks, every other week, a fortnight; fortnightly | 26 |
| a month, mo; monthly | 12 |
| a quarter; quarterly | 4 |
| a year, yr; yearly, annually | 1 |

"An", "per", "each", "every" or "/" can stand for "a". The weekly hours are the length, times that
number, over 52, rounded half up to a hundredth.

**The rest are guesses.** A line gets its duty's usual hours, marked as a guess, when it has:

- no length, or one that comes to less than 0.01 or more than 60 hours a week;
- two lengths, two periods, or the names of two or more days;
- a range, a fraction, or a time of day (a number after "at", "by", "from", "until", "before" or
  "after", or with am or pm);
- "per", "each" or "every" with anything that isn't in the table, even "every Saturday";
- another way to say how often, such as "biweekly", "twice a week", "mornings" or "this month". The
  page knows these from a list, in site/src/rules/doubts.stet, and takes other words for the chore.

A number with no unit is in hours if it ends the line, or only a period follows it. "8:30" is a
length unless it's marked as a time of day. A period's word isn't a period by itself, so "the day's
takings 2h" and "month-end books 4h" are weekly.

## The rules that it keeps

These are proved for every list and any catalog of occupations.

| Rule | In site/src/rules |
|-|-|
| For each job, covered and uncovered hours add up to the hours entered. | fit.stet |
| A duty that's marked as needing a qualification, by the catalog or by the owner, is covered only by occupations that have it. | fit.stet |
| A chore is covered exactly when it's among the occupation's usual work and they're qualified for it. | fit.stet |
| No duty is on the list twice, and adding one again changes nothing. Which duty some words mean is only tested. | chores.stet |
| A pasted length and period give the nearest hundredth of a weekly hour, or no figure if that's outside 0.01 to 60. Finding them in a line, how often each period comes round and spotting a guess are only tested. | times.stet |
| The ranking has each occupation that covers something, once. A job never ranks below one that it beats on one bar and at least matches on the other, nor below a dearer one with the same bars. | ranking.stet |
| Taking the costly chore off the list makes the cheaper job that's named the best fit. If taking off any one chore that the best fit covers would do that, a chore is named. | costly.stet |
| The hours that are handed to helpers, and those that nobody can take, add up to the uncovered hours. | elsewhere.stet |

The proofs are about calls that return. These are only tested: the search, reading typed hours and
the words of a pasted list, the percentage of usual work, how the two bars are weighed, all sums of
money, which helper gets a chore, the draft's text, the catalog's figures, saving, undo, and
everything that's drawn.

## Decisions where the brief is silent

- **Usual work offered** adds up the shares of an occupation's week whose duties are on the list and
  covered, however few hours they're given.
- **Overall rank** is twice the percentage of hours covered, plus the percentage of usual work
  offered. The owner can rank by either alone. Ties go to hours, then usual work, then lower pay.
- **The costly chore** is the one whose removal saves the most each week. The saving is the
  difference in typical rates, on the hours that the cheaper job would cover. It doesn't count what
  it costs to have that chore done some other way. If the cheaper job would cover more hours, the
  week's pay may not fall, so the note gives both jobs' hours and weekly pay in place of a saving.
- **The owner can add one qualification** to a chore, but can't waive the catalog's.
- **Only the catalog's duties can be listed.** With chores in free text, the page couldn't tell when
  two wordings meant the same one.
- **A duty that's found again keeps its first hours,** in a pasted list too, and the page says so.
- **A chore takes from 0.01 to 60 hours a week.**
- **A pasted list replaces an untouched example.**
- **Pay is made up,** in dollars, for the covered hours and 52 weeks, with no overtime or taxes.

## The code

In site/src, catalog/ has the duties, their wordings and the occupations. rules/ has plain functions
and their claims, plan.stet has the state, and views/ draws it. Tests and styles sit beside their
files.

It uses Stet's look, combobox, menus, tabs, dialog, toasts, tooltips, icons, undo and data table.
These parts were left out:

- extra/fuzzy needs every typed letter to be in one name, which suits file names but not "I need
  someone to mop". The search compares stems of words instead.
- MultiSelect's chips have no room for each chore's hours and qualifications.
- The data table draws the comparison. The chores, the ranking and the pasted lines are lists of
  controls in a fixed order, with nothing to sort or filter.
- extra/sortable and extra/panes have nothing to do here, since the order of chores doesn't matter
  and the columns have to stack on a phone.
