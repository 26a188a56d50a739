# Who Watched This

A web page that divides a family's shared viewing history into personal profiles. It has no server,
and keeps everything in the browser. It's written in Stet, whose pages are experimental.

    stet run --watch    # serves it at http://127.0.0.1:8080
    stet test           # some tests need Chromium
    stet prove
    stet release        # writes the site to site/dist

## Using it

1. **Paste a history,** or try the made-up family. Both of Netflix's exports are understood, and so
   is any table with a date and a title, such as `2025-03-04 20:15, Harbor Lights S2 E3, TV, 45`.
   The page says what it will skip before anything is added. The two exports can both be added, in
   either order.
2. **Add the people** under Family, and give the screens your own names if you like.
3. **Answer the Queue.** Each question is a *run*: one series, on one screen, at one time of day, in
   episode order. Two people at different points in a series get separate runs. Tick who watched, or
   say that it was a guest or that nobody remembers. Tick related runs on the card to answer them
   with it. Press `?` for the keys.
4. **Open Profiles** at any time. Each person has a next episode for each series, and a history to
   search, correct and download. To change a whole run's answer, pick it under Runs, where rows can
   also be ticked and answered together.

Each answer improves the guesses for the other runs. They come from episode order, from who uses
which screen when, and from who was at another screen or at another point in the series.

## The rules

These are proved for every history and every set of answers, however bad the guesser's ideas are.
The guesser only proposes, and `settle` in site/src/rules/verdicts.stet decides. The proofs start
from viewings that have already been read, and stop short of what the page draws. "What's only
tested", below, has the gaps that the rules share.

### Guesses and answers

- **Nobody is guessed at two screens at once.** If a viewing is guessed to be someone's, they aren't
  down for any viewing that played on another screen meanwhile, by an answer or by another guess.
  This goes by the times and lengths that were read. A viewing with no length is taken to last an
  hour, or two for a film, and one with no time of day overlaps nothing. "What the brief left open"
  defines "at once". A guess is dropped altogether only if everyone in it was elsewhere, or isn't in
  the family.
- **A guess never overrides an answer, and is never counted as one.** A viewing stands as answered
  exactly when an answer is saved for it, and with that answer. Answering changes no other answer.
- **Only a person's reply saves an answer.** That's a click or a key in the queue or under Runs, or
  a reply in the dialog that corrects a history. Putting a question off saves none. A guess becomes
  an answer only by a yes with nobody ticked, and only for viewings that had just that guess. It's
  only tested that the dialog waits for its buttons, and that nothing takes an answer away unasked.
- **A reply never puts anyone at two screens at once through an added run,** which is one that's
  ticked to be answered along with the question or under Runs. It holds back just what "Several runs
  at once" says, and answers every other added viewing that it covers. Added runs change neither the
  answer nor which of the question's own viewings get it.
- **A card's related runs list no answered viewing,** unless the card's own run all has exactly that
  answer. Then they list every viewing that has it, and otherwise every one that has no answer.
  Which runs are related, and in which list, is only tested.

### Where viewings go

- **Every viewing is with one or more people of the family, or with the guests, or unassigned,** and
  only one of those. A pile lists each of its viewings once, and no others.
- **Every viewing is in exactly one run,** which keeps to screens that go by one name. It isn't
  proved that a run is one viewer's, or that two people at different points get separate runs.
- **No chain of episodes leaps ahead by its numbers.** From one play to the next, its number within
  a season never falls, and rises by three at most. It enters only the very next season, and a
  numbered episode there only if it's one of the first three. It's only tested that the episodes
  left at the end of a season count as skipped, that nearer episodes do make a chain, and that runs
  keep to one.
- **Every viewing with no answer is in one of the queue's questions,** even if it has a guess. A run
  that's fully answered leaves the queue, and those that were put off come after the rest.

### Next episodes

- **Everyone has one next episode for each series that they've played,** by an answer or a guess.
  What's next by answers alone follows the same rules.
- **It follows their furthest episode,** however briefly they played it. If they played less than
  half of the series' usual length, it's that episode again. Otherwise it's never one that they've
  played.
- **It never passes over an episode that the family has after their furthest.** Between two numbered
  episodes of a season, it takes the very next number. If they're behind the family in a season's
  numbers, only numbered episodes count, so a special can't send them past any.
- **It moves to another season only by naming the episode that's assumed to end this one.**

These take each viewing's series, season and number as given, so a misread title can still send
someone to an episode that they've seen. The usual length is worked out from the family's plays, and
isn't the real running time. Three things are only tested: that length, where an episode with no
number goes in its season, and whether the family's last episode is taken to end a season.

### Adding a history

- **Adding a history adds the pasted viewings that are new, each once, and nothing else.** Which are
  new depends on how titles and screens' names are compared. So it's only tested that a second paste
  or a download adds nothing twice, and that no new viewing is taken for a repeat. So is the warning
  about those that may be here in another form.
- **It keeps every earlier viewing,** with the id under which its answer is saved. A viewing keeps
  its length, or takes the longest from the lines that repeat it as it was first read. It changes in
  no other way, unless it gains a time. Reading a title afresh changes only the name of what was
  watched. That a paste leaves the answers themselves alone is only tested.
- **A viewing with only a day and a timed one count once, if they match.** "Netflix's two exports"
  says when they do, and where that falls short. A line with only a day is never added if it matches
  a timed one. A timed line is never added while a saved viewing that it matches is left with only a
  day. That viewing can only become a new line that it matches, and no line serves two. It takes the
  longest that no other viewing takes, or the earliest on a tie. It's only tested that it keeps a
  number or a length that the line lacks, and that the two exports give just what the full one does.

### People and screens

- **Adding a person adds one, with that name and an id and a color number of their own.** The page
  has eight colors, so a larger family shares them. Renaming changes that person's name alone, and
  neither touches an answer.
- **Removing a person keeps everyone else,** and leaves their shared viewings with the others. What
  they watched alone loses its answer.
- **Naming a screen never changes an answer,** a person or another screen's name. A name is kept as
  it's typed, but for the spaces around it, and is refused only if it or its screen is "Unknown
  screen".
- **Clearing every name gives just the runs and guesses that the same history, people and answers
  have with none given.** That names make no difference to what a paste adds meanwhile is only
  tested.

### What's only tested

- **Reading a paste:** its times, lengths and screens, the series, season and number that a title
  gets, and which titles are the same. The readers are tested on drawn lines and tables and on
  samples written by hand, and not on a real export. Titles, chains and next episodes are also
  compared with plain models on drawn histories.
- **All that the page draws,** such as the marks on guesses, the numbers for a reply, the question
  on the screen, the screens' names and the note that a season is assumed to be over.
- **What the page hands to the rules:** the current history and family, each control's own reply or
  name, just the people and viewings that are ticked, and the ids that an answer is saved under.
- **How good the runs and guesses are,** whose chain an episode joins, which are taken for random
  picks, that one viewer isn't said to be two, and which question comes first. On the made-up
  family, which is tidier than a real one, ten true answers get at least 90% of 1,505 viewings
  right.
- **Saving, erasing, Undo and Redo.** What's saved is also checked each time that it's read: that
  viewings and people have ids of their own, that no answer names a stranger, and that no screen's
  name is empty or "Unknown screen".

The proofs are about calls that return, and don't rule out a panic. The claims about replies, in
site/src/app.stet, rely on Stet's experimental model of a page. REVIEWS.md has the known cases in
which a part that's only tested goes wrong.

## Several runs at once

A question's card lists other runs that have unanswered viewings. A series has two lists: the same
chain of episodes (key A), and the rest of the series (key S). A film has one: films on the same
screen at the same time of day (key A), where Unknown counts as a screen and as a time. A run of
episodes that were picked at random is in no chain. Rows go by their earliest listed viewing.

- Nothing starts ticked. Ticks light up the drawings, keep the question on the screen, and are
  dropped whenever ticked people would be.
- A reply *covers* the question's own ticked viewings and the listed viewings of the ticked runs, as
  they stand when it's given. A yes with nobody ticked accepts the question's own guess, and covers
  only viewings that have just that guess. "Ask me later" puts off the question's own run alone.
- A viewing of an added run is *held back*, and left as it was, if it's at once with one that's
  already answered for any of the reply's people, or with another that the reply covers, even if
  that's held back too. "A guest" and "Nobody remembers" hold nothing back. The question's own
  viewings are never held back, and get a warning instead.
- The card says beforehand how many viewings each reply will answer, and how many it holds back and
  why. The page reports both numbers afterward, and one Undo takes back the whole reply. A reply
  that would answer nothing can't be given.
- If a run is fully answered, and all with one answer, its lists have the related runs' viewings
  with exactly that answer, and a reply changes those that are ticked. With mixed answers it has no
  lists. If the run's own answer changes meanwhile, as from another tab, its lists are of other
  viewings, and the ticks don't pass to those.
- Under Runs, rows can be ticked singly, or all that the search and filters match, on every page. A
  reply there covers their unanswered viewings, and none in a row that's now hidden by a search or a
  filter. All count as added runs. The ticks are dropped by a reply, by a change to the search or
  the filters, on leaving Runs, and when a paste or a screen's name changes the runs or the order
  of the viewings.

## Names for screens

Family lists each screen as the history calls it, with its number of viewings and a field for the
family's name. The most viewings come first, and ties go alphabetically. "Unknown screen" isn't
listed, and is refused as a name in any capitals. With no other screen there's no list.

- A screen *goes by* the family's name, or by the history's if it has none. That's what cards,
  reasons, tables, searches, filters and downloads use, for later pastes' viewings too.
- A name is saved on Enter or on leaving its field. Spaces around it are dropped, and a blank puts
  back the history's own. Names are otherwise compared exactly. A name is never itself renamed, so
  two screens can swap.
- Screens that go by one name share their runs, their lists of films, their entry in a filter and
  what's learned about who uses them. Each keeps its own row under Family.
- They're still two screens when it comes to "at once", so any overlap between them counts.
- Each change is one Undo. One that changes the runs drops ticks, and forgets what was put off, as a
  paste does. Erasing forgets the names.
- Naming never changes an answer, and clearing every name gives just the runs and guesses that there
  would be if none had been given.
- A paste is compared with what's saved by the history's own names. The exception is a download,
  which is known by its headings. Its lines may also have a screen's present name, or any that it
  had in a download from this browser, so pasting one back adds nothing. Where its viewings aren't
  saved, as after erasing, the names in it become the history's own, so screens that shared a name
  are one. A download from another browser, under names that this one doesn't know, counts twice,
  after a warning.

## Times and lengths

A time such as `20:00-23:00` is a range, and its line is left out and reported. What follows a
hyphen is a time zone only if the time has seconds or follows a T, as in `2025-03-04T20:15-05:00`.
So `20:15 -0500` is left out too, and `20:00:00-23:00` is taken to have a zone. A time with a zone
is shown as it was written, but overlaps go by the true instant, so two that are shown at the same
time with different zones aren't at once.

A bare number is a length in minutes, unless its heading gives another unit. A length with one colon
is hours and minutes if the heading says hours, or if it gives no unit and every length that can be
read in the paste has one colon and is under `6:00`. Otherwise it's minutes and seconds. The page
says which beforehand. So a paste of nothing but short clips is read as hours, and one `6:30` or
`45` makes seconds of every `0:45`. A heading such as "Duration (h:mm)" or "Duration (mm:ss)"
settles it.

## Netflix's two exports

A viewing with only a day *matches* one with a time if they're on the same day by the family's
clocks, and have the same title, but for capitals and an episode's number that one lacks. It doesn't
if it names a screen and the timed one names another, or none.

- A pasted line with only a day is a repeat if it matches a timed viewing, saved or pasted with it.
  It's matched against a saved one's title as that was pasted, is now, or would be from a download.
- When new timed lines match a saved viewing that has only a day, it becomes the longest of them, or
  the earliest on a tie. It gains that time, screen, length and number, and keeps its answer, and
  any length or number that the line lacks. The page says beforehand how many will gain a time.
- Each line serves one viewing, and the rest are new and unanswered. If several viewings match a
  line, the one with the fewest matches chooses first, and then one that names its screen.
- The page warns of new viewings on a day that has a saved one which the paste neither repeats nor
  matches.

So no paste loses or changes an answer, or spreads one over more viewings. The limits are these:

- If the exports put a viewing on different days, as they may when the device is in another time
  zone than the family was, it counts twice. There's a warning only if that day has a saved viewing
  that's left unmatched.
- Two identical lines with only a day are one viewing. If two people each played an episode that
  day, its answer goes to the longer play, which may be the other person's.
- A history that's already doubled stays so.
- Films that the short export made into a series are films again once they have times. A download
  from before that doesn't match them.

## One viewer or two

A *chain* is one viewer's way through a series, on any screens. From one play to the next it may
skip two episodes at most, counting those that nobody in the family played, where the numbers show
them. So within a season it goes up by three at most. It enters only the very next season, and a
numbered episode there only if it's one of the first three. An episode with no number may be one
that the numbers leave out. One viewer who jumps further gets a second run, which alone is no sign
of two people, and so does one whose season 2 begins at E11. A history doesn't show where a season
ends, so someone at the start of the next can still be taken for whoever is furthest in this one.

Where an episode is the very next for two viewers, one who has watched that series on that screen at
that time of day comes before one who has never watched it on that screen, however long the pause.
So two people who really do swap screens at the same episode are mixed up.

Episodes that are *picked at random* are in no chain, and make one run for each screen and time of
day. That's judged for each screen, and for each time of day on it. They're random if more than four
chains begin there midway through the series, and fewer than half of the plays follow on. A play
*follows on* if it's the next episode, of those played there, after one of the last four plays,
where an episode that's played twice running counts once. Picks among a handful of episodes follow
on by chance, so they're also random if those chains outnumber the episodes.

So a few replays leave alone the runs that were watched in order, and a lone episode never takes the
very next one from a longer chain that has had that screen and time of day. The limits: a short
spell of random picks makes several runs, runs in order are still merged where random picks
outnumber them, and a replay that's just ahead of someone else, or two that are in order, can still
split their run.

A history can't prove who resumed an episode, so there's one rule. Playing again the episode that a
viewer has reached, with no overlap, is that viewer carrying on, however much later:

- if the lengths are known, when their plays of it, with this one, add up to less than one and a
  half times the series' usual length, which is the middle one of all its plays' lengths;
- if any of those lengths is missing, when its screen goes by the same name as their last play of
  it, or neither has a screen.

It's also the same viewer if their last play was shorter than half the usual length, or was less
than two days earlier on the same screen at the same time of day. If the play could also be someone
else's next episode, it goes to whoever it fits better, by order, screen, time of day and pause.

So a series that never goes back, never overlaps itself and only repeats in these ways is never said
to have two people at different points. The rule has its limits. Without lengths, two people who
keep level on one screen, or in Netflix's short export, are taken for one. With them, someone who
plays most of an episode twice can be taken for two.

## Series and seasons

A title may give its season by a word, as in "Docks: Season 2: Rain", or by a code such as S2E3.
If such a code comes before the word, the code decides. One like 2x03 doesn't, since a series may
have "4x4" in its name.

- After "Season 1:", "Book 1:", "Volume 1:", "Collection 1:" or "Limited Series:", a later "Part 1:"
  belongs to the episode's name.
- "Season 4 Part 2:" gives season 4. If a part numbers its episodes from 1 again, they're taken for
  the first part's.
- A code such as S02E03 also counts in brackets or after a full stop. All that comes before it is
  the series' name, unless a table has a column for that.
- Films such as "Fear Street Part 1: 1994" and "Big Trucks 4x4 Adventure" look like episodes, and
  are taken for them.
- The series' own name and a number, between colons, is that season too, as in "Stranger Things:
  Stranger Things 2: Rain".
- Any other title belongs to the series named by its longest beginning, up to a colon, that three or
  more different such titles in the whole history share. That series has one season. The rest of the
  title names the episode, which keeps its number if it has one. Capitals don't matter.
- With no such beginning, a title that has an episode's number is in season 1 of what's before its
  first colon, and any other is a film.
- A viewing that has a time of day and no sign of an episode is always a film, and doesn't count
  toward the three.
- On any day, an episode with no number is the numbered one of its season that has its name, if
  just one has.

It makes no difference how many pastes the history came in, so a later one can turn films into a
series. Their answers stand. The rule of three is a guess. In a short export, three films of one
franchise are taken for a series, and a series of which only two episodes were watched is two films.
Arcs such as "Docks: Harbor Arc" and "Docks: Storm Arc" are separate series, so neither leads on to
the other, and one with fewer than three titles stays under "Docks".

A history that an earlier version saved, without its titles, gets the same reading, from titles that
are worked out again. It doesn't show whether a numbered episode's title said "Season 1". So such a
season is kept in one piece if it uses no number twice and some episode has a name of its own with
no colon, and is otherwise read as if its titles gave no season. Either way, its episodes can count
toward the three.

Parts and codes that an earlier version misread are put right without a paste, and keep their
answers. It didn't save which word gave the season, so its "Docks: Book 1: Season 2: Rain" is read
as if that were "Part 2:", and its "Docks Book 1: Part 2: Rain", with no colon before the book,
stays as it was.

## What the brief left open

- An *answer* may put someone at two screens, since a TV can be left on. The page warns first, and
  never does it through an added run.
- Any overlap between two screens counts as "at once". So does one of more than five minutes under
  one of the history's names, or none, because it can call two phones the same. There, either both
  lengths are known, or the one with no length starts with or during the other, which has more than
  five minutes left. Two with no length don't count, since a false start looks the same.
- A viewing with no length is taken to last an hour, or two for a film. One with no time of day
  can't be seen to overlap anything.
- A viewing with neither an answer nor a guess is unassigned. "Nobody remembers" keeps it there, and
  stops the page asking or guessing. Guests are never guessed, and can't be combined with people.
- Only answers count as evidence, so one wrong guess can't lead to another.
- The next episode follows a person's furthest one, unless they stopped before halfway through that.
  A history doesn't say how long a season is, so the page says when it has had to assume. Where
  nobody has got further, a season after the first is taken to be as long as the one before.
- An episode that has no number is put after those of its season that had been played before it,
  and is next when someone reaches it. After it comes whatever follows in that order, since no gap
  can be seen. But someone who's behind the family in a season's numbers goes by those alone, and
  isn't offered it.
- A line repeats a viewing if it has the same screen and start, and its title is read as that
  viewing's was when it was pasted, is now, or would be from a download. The start may be the same
  instant or the same time on the clock, so the device can change its time zone.
- A browser has room for roughly 25,000 viewings, and fewest when their titles number the episode
  but give no season, or come from a table's Series and Title. Past that the page works and says
  that it can't save. After a reload, the answers for what wasn't saved are lost.
- A list that begins with its latest day is read from the bottom. But each day's lines keep their
  order if they have no times, and their episodes' numbers rise more often than they fall. That
  doesn't apply to Netflix's short export, nor to what's already saved.
- Netflix's full export is in UTC, and is shown in the device's time zone.
- Of two columns for one thing, the first is read, except that Name and Day give way to a clearer
  heading. A row with more cells than headings is left out, and reported.
- Beside a Title column, Series (or Show) names the series and Title the episode, in either order.
  If Series is blank, or Title gives a series and season itself, Title is read as if there were no
  Series column. So an episode called "Storm Part 1: Rain" is taken for a series. If Series is just
  a number, up to 9999, and there's no Season column, it's the season of the series that Title
  names. Under Show, a number such as 1899 is the series' name. What an earlier version saved
  misread from a table's columns stays so.
- In a Season column, Specials is season 0, "Season 4 Part 2" is season 4, and anything else with no
  number is season 1.
- A question stays on the screen once something is ticked or unticked, until it's answered or left,
  or a paste or a screen's name changes the runs or the order of the viewings.
- In a short window the queue leaves out its calendar, so that the answer buttons don't cover the
  question. Short is under 832 pixels. The totals stay, and so do the profiles' calendars.
  "Two people were at different points" comes before any guess, and picking a run goes back to the
  top of the page.

## The code

It's all in site/src.

| Where | What |
|-|-|
| rules/ | Viewings and their matches, the family, screens' names, verdicts, holding back and piles |
| reading/ | From pasted text to viewings, and a second look at their titles in the whole history |
| grouping/ | Series, each viewer's track through one, and runs |
| guessing/ | Clues, guesses, the queue's order, related runs, and what a reply means |
| profiles/ | Next episodes, the rule that they're proved against, and the download |
| drawing/ | The layout of the calendar and of a series' staircase |
| sample/ | The made-up family |
| household.stet, asking.stet | The page's state: what's saved, and the question in hand |
| views/ | The screens, and their page tests |

It uses Stet's look, tables, tabs, dialogs, toasts, tooltips, shortcuts, uploads, avatars, icons and
undo. It leaves out MultiSelect, since a family is few enough to show whole and tick with one tap,
and zoomable, since the drawings are for a glance and the tables have the detail. The card's lists
aren't data tables, since a table keeps its own selection, and these ticks have to last as long as
the half-made answer that they belong to. Nor is the list of screens, which is a short form in a
fixed order, with nothing to sort, search or select.
