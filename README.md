# Who Watched This

A web page that divides a family's shared viewing history into personal profiles. It has no server,
and keeps everything in the browser. It's written in Stet, whose pages are experimental.

    stet run --watch    # serves it at http://127.0.0.1:8080
    stet test           # some tests need Chromium
    stet prove
    stet release        # writes the site to site/dist

## Using it

1. **Paste a history,** or try the made-up family. Both of Netflix's exports are understood, and so
   is any table with a date and a title, such as `2025-03-04 20:15, Harbor Lights S2 E3, TV, 45`.
   The page says what it will skip before anything is added. The two exports can both be added, in
   either order.
2. **Add the people** under Family, and give the screens your own names if you like.
3. **Answer the Queue.** Each question is a *run*: one series, on one screen, at one time of day, in
   episode order. Two people at different points in a series get separate runs. Tick who watched, or
   say that it was a guest or that nobody remembers. Tick related runs on the card to answer them
   with it. Press `?` for the keys.
4. **Open Profiles** at any time. Each person has a next episode for each series, and a history to
   search, correct and download. To change a whole run's answer, pick it under Runs, where rows can
   also be ticked and answered together.

Each answer improves the guesses for the other runs. They come from episode order, from who uses
which screen when, and from who was at another screen or at another point in the series.

## The rules

These are proved for every history and every set of answers, however bad the guesser's ideas are.
The guesser only proposes, and `settle` in site/src/rules/verdicts.stet decides. Each rule ends with
where its proof stops.

- **Nobody is guessed at two screens at once.** If a viewing is guessed to be someone's, they aren't
  down for any viewing that played on another screen meanwhile, by an answer or by another guess.
  "At once" and the assumed lengths are exactly as "What the brief left open" gives them. A proposed
  guess is dropped altogether only if everyone in it was elsewhere, or isn't in the family. Reading
  the times, lengths and screens from what's pasted is only tested.
- **A guess never overrides an answer, and is never counted as one.** A viewing stands as answered
  exactly when an answer is saved for it, and with that answer. Answering changes no other answer.
  The marks on guesses are only tested.
- **Only a person's reply saves an answer,** in the queue, under Runs or in the dialog that corrects
  a history. In the first two that takes a click or a key, and putting a question off saves none.
  The guess on offer is saved only for a yes with nobody ticked, and only for viewings that had just
  that guess. It's only tested that each control sends its own reply, with the people and viewings
  that are ticked, that the dialog waits for its buttons, and that the answer lands under those
  viewings' ids. Undo and Redo put back what was saved before, which is only tested too.
- **A reply never puts anyone at two screens at once through an added run,** and holds back just
  what "Several runs at once" says. Every other added viewing that it covers gets the answer. Added
  runs change neither the answer nor which of the question's own viewings get it. It's only tested
  that the numbers on the page are those of the reply that's saved, and that under Runs it's given
  the unanswered viewings of just the ticked rows that match.
- **A card lists no answered viewing, unless its own run all has exactly that answer.** It leaves
  out no viewing of a related run that stands as its own do. Which runs are related, in which list,
  and that a reply is given just the ticked rows' viewings are only tested.
- **Every viewing is with one or more people of the family, or with the guests, or unassigned,** and
  only one of those. A pile lists each of its viewings once, and no others.
- **Every viewing is in exactly one run,** which keeps to screens that go by one name. Which
  viewings share a run is otherwise only tested.
- **Every viewing with no answer is in one of the queue's questions,** even if it has a guess. A run
  that's fully answered leaves the queue, and those that were put off come after the rest. Bringing
  each question to the screen is only tested.
- **Everyone has one next episode for each series that they've played.** It follows their furthest,
  or is that one again if they stopped before halfway. Otherwise it's never one that they've played,
  and never passes over one that the family has after their furthest. If they've played a numbered
  episode of the season that they've reached, and the family has played a higher one than their
  highest, only numbered episodes count in this, so a special can't send them past any. Between two
  numbered episodes of a season, it takes the very next number. It's in another season only along
  with the episode that's assumed to end this one. What's next by answers alone follows the same
  rule. Which series a viewing is in, its usual length, where an episode with no number goes in its
  season, whether the family's last episode is taken to end a season, and that the page says so are
  only tested.
- **Adding a history adds the pasted viewings that are new, each once, and nothing else.** It keeps
  every earlier viewing and its id. A viewing gets the longest length that it had or that a line
  repeating its first reading gives, and changes in no other way, unless it gains a time. Reading a
  title afresh changes only the name of what was watched, so a viewing keeps its id, under which its
  answer is saved. That a second paste or a download reads as the same viewings is only tested, and
  so is the warning about those that may be here in another form.
- **A viewing with only a day isn't counted again with a time, or the other way round.** A line with
  only a day is never added if it matches a timed one. A timed line is never added while a saved
  viewing that it matches is left with only a day. Such a viewing can only become a new line that it
  matches, and no line serves two. The line that's chosen is at least as long as any match that's
  left over, and no later on a tie. Which titles are the same is only tested. So is that a viewing
  keeps a number or a length that its line lacks, and that Netflix's two exports give just what the
  full one does.
- **Adding a person adds one, with that name and an id and a color that nobody else has.** Renaming
  changes that person's name alone, and neither touches an answer. Removing a person keeps everyone
  else, and leaves their shared viewings with the others.
- **Naming a screen never changes an answer,** a person or another screen's name. Whatever the names
  are, each viewing stands with the same answer, or with none. A name is kept as it's typed, but for
  the spaces around it, and is refused only if it or its screen is "Unknown screen". That each row's
  field names its own screen, the order of the rows, and where the names are shown are only tested.
- **Clearing every name gives just the runs and guesses that the same history, people and answers
  have with none given.** That names make no difference to what a paste adds meanwhile is only
  tested, as is leaving out a download's lines that repeat a viewing under one of the names.

The proofs are about calls that return, and don't rule out a panic. No claim says what a view draws,
or that the page hands each rule its current history and family. The claims about replies, in
site/src/app.stet, rely on Stet's experimental model of a page.

What's saved is checked each time that it's read: that viewings and people have ids of their own,
that no answer names a stranger, and that no screen's name is empty or "Unknown screen".

The rest is only tested: which series and season a title gets; whether runs are one viewer's; how
good the guesses are; which question comes first; and saving and erasing. Titles and next episodes
are compared with plain models on drawn histories. On the made-up family, which is tidier than a
real one, ten true answers get at least 90% of 1,505 viewings right. The readers are tested on drawn
lines and tables and on samples written by hand, and not on a real export.

## Several runs at once

A question's card lists other runs that have unanswered viewings. A series has two lists: the same
chain of episodes (key A), and the rest of the series (key S). A film has one: films on the same
screen at the same time of day (key A), where Unknown counts as a screen and as a time. A run of
episodes that were picked at random is in no chain. Rows go by their earliest listed viewing.

- Nothing starts ticked. Ticks light up the drawings, keep the question on the screen, and are
  dropped whenever ticked people would be.
- A reply *covers* the question's own ticked viewings and the listed viewings of the ticked runs, as
  they stand when it's given. A yes with nobody ticked accepts the question's own guess, and covers
  only viewings that have just that guess. "Ask me later" puts off the question's own run alone.
- A viewing of an added run is *held back*, and left as it was, if it's at once with one that's
  already answered for any of the reply's people, or with another that the reply covers, even if
  that's held back too. "A guest" and "Nobody remembers" hold nothing back. The question's own
  viewings are never held back, and get a warning instead.
- The card says beforehand how many viewings each reply will answer, and how many it holds back and
  why. The page reports both numbers afterward, and one Undo takes back the whole reply. A reply
  that would answer nothing can't be given.
- If a run is fully answered, and all with one answer, its lists have the related runs' viewings
  with exactly that answer, and a reply changes those that are ticked. With mixed answers it has no
  lists. If the run's own answer changes meanwhile, as from another tab, its lists are of other
  viewings, and the ticks don't pass to those.
- Under Runs, rows can be ticked singly, or all that the search and filters match, on every page. A
  reply there covers their unanswered viewings, and none in a row that's now hidden by a search or a
  filter. All count as added runs. The ticks are dropped by a reply, by a change to the search or
  the filters, on leaving Runs, and when a paste or a screen's name changes the runs or the order
  of the viewings.

## Names for screens

Family lists each screen as the history calls it, with its number of viewings and a field for the
family's name. The most viewings come first, and ties go alphabetically. "Unknown screen" isn't
listed, and is refused as a name in any capitals. With no other screen there's no list.

- A screen *goes by* the family's name, or by the history's if it has none. That's what cards,
  reasons, tables, searches, filters and downloads use, for later pastes' viewings too.
- A name is saved on Enter or on leaving its field. Spaces around it are dropped, and a blank puts
  back the history's own. Names are otherwise compared exactly. A name is never itself renamed, so
  two screens can swap.
- Screens that go by one name share their runs, their lists of films, their entry in a filter and
  what's learned about who uses them. Each keeps its own row under Family.
- They're still two screens when it comes to "at once", so any overlap between them counts.
- Each change is one Undo. One that changes the runs drops ticks, and forgets what was put off, as a
  paste does. Erasing forgets the names.
- Naming never changes an answer, and clearing every name gives just the runs and guesses that there
  would be if none had been given.
- A paste is compared with what's saved by the history's own names. The exception is a download,
  which is known by its headings. Its lines may also have a screen's present name, or any that it
  had in a download from this browser, so pasting one back adds nothing. Where its viewings aren't
  saved, as after erasing, the names in it become the history's own, so screens that shared a name
  are one. A download from another browser, under names that this one doesn't know, counts twice,
  after a warning.

## Netflix's two exports

A viewing with only a day *matches* one with a time if they're on the same day by the family's
clocks, and have the same title, but for capitals and an episode's number that one lacks. It doesn't
if it names a screen and the timed one names another, or none.

- A pasted line with only a day is a repeat if it matches a timed viewing, saved or pasted with it.
  It's matched against a saved one's title as that was pasted, is now, or would be from a download.
- When new timed lines match a saved viewing that has only a day, it becomes the longest of them, or
  the earliest on a tie. It gains that time, screen, length and number, and keeps its answer, and
  any length or number that the line lacks. The page says beforehand how many will gain a time.
- Each line serves one viewing, and the rest are new and unanswered. If several viewings match a
  line, the one with the fewest matches chooses first, and then one that names its screen.
- The page warns of new viewings on a day that has a saved one which the paste neither repeats nor
  matches.

So no paste loses or changes an answer, or spreads one over more viewings. The limits are these:

- If the exports put a viewing on different days, as they may when the device is in another time
  zone than the family was, it counts twice. There's a warning only if that day has a saved viewing
  that's left unmatched.
- Two identical lines with only a day are one viewing. If two people each played an episode that
  day, its answer goes to the longer play, which may be the other person's.
- A history that's already doubled stays so.
- Films that the short export made into a series are films again once they have times. A download
  from before that doesn't match them.

## One viewer or two

A history can't prove who resumed an episode, so there's one rule. Playing again the episode that a
viewer has reached, with no overlap, is that viewer carrying on, however much later:

- if the lengths are known, when their plays of it, with this one, add up to less than one and a
  half times the series' usual length, which is the middle one of all its plays' lengths;
- if any of those lengths is missing, when its screen goes by the same name as their last play of
  it, or neither has a screen.

It's also the same viewer if their last play was shorter than half the usual length, or was less
than two days earlier on the same screen at the same time of day. If the play could also be someone
else's next episode, it goes to whoever it fits better, by order, screen, time of day and pause.

So a series that never goes back, never overlaps itself and only repeats in these ways is never said
to have two people at different points. The rule has its limits. Without lengths, two people who
keep level on one screen, or in Netflix's short export, are taken for one. With them, someone who
plays most of an episode twice can be taken for two.

## Series and seasons

A title may give its season by a word, as in "Docks: Season 2: Rain", or by a code such as S2E3.
If such a code comes before the word, the code decides. One like 2x03 doesn't, since a series may
have "4x4" in its name.

- The series' own name and a number, between colons, is that season too, as in "Stranger Things:
  Stranger Things 2: Rain".
- Any other title belongs to the series named by its longest beginning, up to a colon, that three or
  more different such titles in the whole history share. That series has one season. The rest of the
  title names the episode, which keeps its number if it has one. Capitals don't matter.
- With no such beginning, a title that has an episode's number is in season 1 of what's before its
  first colon, and any other is a film.
- A viewing that has a time of day and no sign of an episode is always a film, and doesn't count
  toward the three.
- On any day, an episode with no number is the numbered one of its season that has its name, if
  just one has.

It makes no difference how many pastes the history came in, so a later one can turn films into a
series. Their answers stand. The second rule is a guess. In a short export, three films of one
franchise are taken for a series, and a series of which only two episodes were watched is two films.
Arcs such as "Docks: Harbor Arc" and "Docks: Storm Arc" are separate series, so neither leads on to
the other, and one with fewer than three titles stays under "Docks".

A history that an earlier version saved, without its titles, gets the same reading, from titles that
are worked out again. It doesn't show whether a numbered episode's title said "Season 1". So such a
season is kept in one piece if it uses no number twice and some episode has a name of its own with
no colon, and is otherwise read as if its titles gave no season. Either way, its episodes can count
toward the three.

## What the brief left open

- An *answer* may put someone at two screens, since a TV can be left on. The page warns first, and
  never does it through an added run.
- Any overlap between two screens counts as "at once". So does one of more than five minutes under
  one of the history's names, or none, because it can call two phones the same. There, either both
  lengths are known, or the one with no length starts with or during the other, which has more than
  five minutes left. Two with no length don't count, since a false start looks the same.
- A viewing with no length is taken to last an hour, or two for a film. One with no time of day
  can't be seen to overlap anything.
- A viewing with neither an answer nor a guess is unassigned. "Nobody remembers" keeps it there, and
  stops the page asking or guessing. Guests are never guessed, and can't be combined with people.
- Only answers count as evidence, so one wrong guess can't lead to another.
- The next episode follows a person's furthest one, unless they stopped before halfway through that.
  A history doesn't say how long a season is, so the page says when it has had to assume. Where
  nobody has got further, a season after the first is taken to be as long as the one before.
- An episode that has no number is put after those of its season that had been played before it,
  and is next when someone reaches it. After it comes whatever follows in that order, since no gap
  can be seen. But someone who's behind the family in a season's numbers goes by those alone, and
  isn't offered it.
- A line repeats a viewing if it has the same screen and start, and its title is read as that
  viewing's was when it was pasted, is now, or would be from a download. The start may be the same
  instant or the same time on the clock, so the device can change its time zone.
- A browser has room for roughly 25,000 viewings, and fewest when their titles number the episode
  but give no season, or come from a table's Series and Title. Past that the page works and says
  that it can't save. After a reload, the answers for what wasn't saved are lost.
- Netflix's full export is in UTC, and is shown in the device's time zone.
- Of two columns for one thing, the first is read, except that Name and Day give way to a clearer
  heading. A row with more cells than headings is left out, and reported.
- Beside a Title column, Series (or Show) names the series and Title the episode, in either order.
  If Series is blank, or Title gives a series and season itself, Title is read as if there were no
  Series column. So an episode called "Storm Part 1: Rain" is taken for a series. If Series is just
  a number, up to 9999, and there's no Season column, it's the season of the series that Title
  names. What an earlier version saved misread stays so.
- A length is in minutes, and 1:30 is 90 seconds, unless its heading gives another unit. In a Season
  column, Specials is season 0, and anything else with no number is season 1.
- A question stays on the screen once something is ticked or unticked, until it's answered or left,
  or a paste or a screen's name changes the runs or the order of the viewings.
- In a short window the queue leaves out its calendar, so that the answer buttons don't cover the
  question. Short is under 832 pixels. The totals stay, and so do the profiles' calendars.
  "Two people were at different points" comes before any guess, and picking a run goes back to the
  top of the page.

## The code

It's all in site/src.

| Where | What |
|-|-|
| rules/ | Viewings and their matches, the family, screens' names, verdicts, holding back and piles |
| reading/ | From pasted text to viewings, and a second look at their titles in the whole history |
| grouping/ | Series, each viewer's track through one, and runs |
| guessing/ | Clues, guesses, the queue's order, related runs, and what a reply means |
| profiles/ | Next episodes, the rule that they're proved against, and the download |
| drawing/ | The layout of the calendar and of a series' staircase |
| sample/ | The made-up family |
| household.stet, asking.stet | The page's state: what's saved, and the question in hand |
| views/ | The screens, and their page tests |

It uses Stet's look, tables, tabs, dialogs, toasts, tooltips, shortcuts, uploads, avatars, icons and
undo. It leaves out MultiSelect, since a family is few enough to show whole and tick with one tap,
and zoomable, since the drawings are for a glance and the tables have the detail. The card's lists
aren't data tables, since a table keeps its own selection, and these ticks have to last as long as
the half-made answer that they belong to. Nor is the list of screens, which is a short form in a
fixed order, with nothing to sort, search or select.
