# Who Watched This

This web page is for a family that has watched everything on one shared profile. You paste in the
viewing history and answer a few questions about who watched what. Each person then gets a history
of their own, and their next episode of each series. There's no server, so everything stays in your
browser.

The page is written in Stet, whose pages are experimental. To start it, run this command in the
project's folder, and open http://127.0.0.1:8080.

    stet run --watch

## A first try

1. Paste this history into the box, and press **Add 6 viewings**.

       Date, Title, Screen, Minutes
       2025-03-01 20:00, Docks S1E5, TV, 45
       2025-03-02 20:00, Docks S1E6, TV, 45
       2025-03-03 08:00, Docks S1E1, Phone, 45
       2025-03-04 20:00, Docks S1E7, TV, 45
       2025-03-05 08:00, Docks S1E2, Phone, 45
       2025-03-06 13:00, Docks S1E3, Tablet, 45

2. Add two people, Ana and Ben, and press **Go to the questions**.
3. The first question is about S1 E5 to S1 E7 on the TV. Tick Ana, and press **Ana watched this**.
4. The second is about S1 E1 to S1 E2 on the phone. Tick Ben, and press **Ben watched this**.
5. Leave the third, and open **Profiles**. Ana's next episode is S1 E8. Ben's is S1 E4, which is
   marked as a guess: nobody has said who watched S1 E3 on the tablet, but it follows on from his.

For your own history, paste either or both of Netflix's *exports*, or any table with a date and a
title. The first screen also offers a made-up family. Press `?` in the queue for the keys. Under
Runs you can change a whole run's answer, and under Profiles you can search and correct a person's
history, or save it as a *download*.

## What's proved and what's only tested

The three main promises are proved. The page never guesses that someone watched two screens at once,
a guess never overrides an answer, and every viewing ends up with people, the guests or the
unassigned pile. So is each rule below that's marked **Proved**, for every history and every set of
answers. The guesser only proposes, and `settle` in site/src/rules/verdicts.stet decides.

The proofs start from viewings that have already been read, and stop short of what the page draws.
They're about calls that return, and don't rule out a panic. Those about replies, in
site/src/app.stet, rely on Stet's experimental model of a page.

Every other rule is only tested, and so are these things, on which the proved rules depend:

- **Reading a paste:** its times, lengths, screens and titles, and which titles are the same. The
  tests use drawn and handwritten lines, and no real export. Titles, chains and next episodes are
  also compared with plain models on drawn histories.
- **All that the page draws,** such as the marks on guesses and the numbers for a reply.
- **What the page hands to the rules:** the current history and family, each control's own reply or
  name, just what's ticked, and the ids that an answer is saved under.
- **How good the runs and guesses are,** and which question comes first. On the made-up family,
  which is tidier than a real one, ten true answers get at least 90% of 1,505 viewings right.
- **Saving, erasing, Undo and Redo.** What's saved is also checked each time that it's read: that
  viewings and people have ids of their own, that no answer names a stranger, and that no screen's
  name is empty or "Unknown screen".

"Known limits", near the end, has the cases in which the page goes wrong.

## The rules

### Reading a paste

The page says beforehand what it will add, and how many lines it will skip and why.

- Of two columns for one thing, the first is read, except that Name and Day give way to a clearer
  heading. A row with more cells than headings is left out, and reported.
- Netflix's full export is in UTC, and is shown in the device's time zone. A time that gives its own
  zone is shown as it was written.
- What follows a hyphen is a zone only if the time has seconds or follows a T, as in
  `20:00:00-23:00` or `2025-03-04T20:15-05:00`. Otherwise, as in `20:00-23:00` or `20:15 -0500`,
  it's taken for a range, and the line is left out and reported.
- A bare number is a length in minutes, unless its heading gives another unit. A length with one
  colon is hours and minutes if the heading says hours, or if it gives no unit and every readable
  length has one colon and is under `6:00`. Otherwise it's minutes and seconds. The page says which,
  and a heading such as "Duration (h:mm)" or "Duration (mm:ss)" settles it.
- A list that begins with its latest day is read from the bottom. But outside Netflix's short
  export, each day's lines keep their order if they have no times, and their episodes' numbers rise
  more often than they fall.

### Titles

A title may give its season in three ways.

- By a word, as in "Docks: Season 2: Rain". "Season 4 Part 2:" is season 4. After "Season 1:",
  "Book 1:", "Volume 1:", "Collection 1:" or "Limited Series:", a later "Part 1:" belongs to the
  episode's name.
- By a code such as S2E3, which also counts in brackets or after a full stop. All that comes before
  it is the series' name, unless a table has a column for that. A code that comes before a word
  decides, unless it's like 2x03, since a series may have "4x4" in its name.
- By the series' own name and a number, between colons, as in "Docks: Docks 2: Rain".

Other titles are read by the whole history, however many pastes it came in. So a later paste can
turn films into a series, and their answers stand.

- A title belongs to the series named by its longest beginning, up to a colon, that three or more
  different such titles share, whatever their capitals. That series has one season. The rest of the
  title names the episode, which keeps any number.
- With no such beginning, a title with an episode's number is in season 1 of what's before its first
  colon, and any other is a film.
- A viewing that has a time of day and no sign of an episode is always a film, and doesn't count
  toward the three.

In any series, an episode with no number is the numbered one of its season that has its name, if
just one has.

In a table, Series (or Show) names the series and Title the episode, in either order. If Series is
blank, or Title gives a series and season itself, Title is read as if there were no Series column.
With no Season column, a number up to 9999 under Series is the season of the series that Title
names. Under Show, it's the series' name. In a Season column, Specials is season 0, "Season 4 Part
2" is season 4, and anything else with no number is season 1.

### Repeats, and Netflix's two exports

A line *repeats* a viewing if it has the same screen and start, and its title is read as that
viewing's was when it was pasted, is now, or would be from a download. The start may be the same
instant or the same time on the clock, so the device can change its time zone. Screens are compared
by the history's own names. Only in a download, which is known by its headings, may a line also have
a screen's present name, or any that it had in a download from this browser.

A viewing with only a day *matches* a timed one on the same day by the family's clocks, if their
titles are the same but for capitals and an episode's number that one lacks. A saved timed one's
title counts in the same three forms. They don't match if the first names a screen and the timed one
names another, or none.

- **Proved:** a paste adds its new viewings, each once, and nothing else. A line with only a day is
  never added if it matches a timed viewing, saved or pasted with it. Which lines are new depends on
  how titles and screens' names are compared, which is only tested.
- **Proved:** every earlier viewing is kept, with the id under which its answer is saved. It keeps
  its length, or takes the longest from the lines that repeat it as it was first read. It changes in
  no other way, unless it gains a time. Reading its title afresh changes only the name of what
  was watched.
- **Proved:** a timed line is never added while a saved viewing that it matches is left with only a
  day. That viewing becomes the longest new matching line that no other viewing takes, or the
  earliest on a tie, and no line serves two.
- It gains that line's time, screen, length and number, and keeps any length or number that the line
  lacks. The other lines are new and unanswered. If several viewings match a line, the one with the
  fewest matches chooses first, and then one that names its screen.
- No paste loses or changes an answer, or spreads one over more viewings. If the full export has all
  that the short one has, the two give just what the full one does, in either order.
- The page says beforehand how many viewings will gain a time. It warns of new viewings on a day
  that has a saved one which the paste neither repeats nor matches.

### Runs and chains

A *run* is one question: one series, on one screen, at one time of day, in one chain. A *chain* is
one viewer's way through a series, on any screens. So two people at different points get separate
runs.

- **Proved:** every viewing is in exactly one run, which keeps to screens that go by one name.
- **Proved:** from one play of a chain to the next, the number within a season never falls, and
  rises by three at most. A chain enters only the very next season, and a numbered episode there
  only if it's one of the first three.
- More generally, it may skip two episodes at most. Those that nobody played count where the numbers
  show them, and an episode with no number may be one of those. A viewer who jumps further, or whose
  season 2 begins at E11, gets a second run, which alone is no sign of two people.
- A play joins the chain that it fits best, by order, screen, time of day and any pause of over 30
  days. Where it's the very next episode for two viewers, one who has watched the series on that
  screen at that time of day comes before one who has never watched it on that screen, however long
  the pause. A lone episode never takes it from a longer chain that has had that screen and time.
- A sitting of episodes in order, on one screen, keeps the time of day at which it began. It lasts
  through a break of up to 20 minutes.

Playing again the episode that a viewer has reached, with no overlap, is that viewer carrying on in
any of these cases. So a series that never goes back, never overlaps itself and only repeats in
these ways is never said to have two people at different points.

- Their plays of it, with this one, add up to less than one and a half times the series' *usual
  length*, which is the middle one of all its plays' lengths.
- One of those lengths is missing, and this play's screen goes by the same name as their last's, or
  neither has a screen.
- Their last play was shorter than half the usual length, or was less than two days earlier on the
  same screen at the same time of day.

Episodes that are *picked at random* are in no chain, and make one run for each screen and time of
day. That's judged for each screen, and for each time of day on it. More than four chains must begin
there midway through the series, and either they outnumber the episodes, or fewer than half of the
plays follow on. A play *follows on* if it's the next episode, of those played there, after one of
the last four plays. An episode that's played twice running counts once.

### Two screens at once

Two viewings are *at once* if they overlap at all on two screens, even if the family gives those one
name. Times overlap by their true instants, however they're shown. A viewing with no length is taken
to last an hour, or two for a film, and one with no time of day overlaps nothing.

A history can call two phones the same, so more than five minutes' overlap under one of its names,
or under none, counts too. There, either both lengths are known, or the one with no length starts
with or during the other, which has more than five minutes left. Two with no length don't count,
since a false start looks the same.

- **Proved:** nobody is guessed for a viewing that's at once with another that they're down for, by
  an answer or a guess. A guess is dropped altogether only if everyone in it was elsewhere, or isn't
  in the family.
- An answer may put someone at two screens, since a TV can be left on. The page warns first.
- **Proved:** a reply never does so through an *added run*, which is one that's ticked beside the
  question or under Runs. A viewing of an added run is *held back*, and left as it was, if it's at
  once with one that's already answered for any of the reply's people, or with another that the
  reply covers, even if that's held back too. "A guest" and "Nobody remembers" hold nothing back.

### Answers and guesses

Guesses come from episode order, from who uses which screen when, and from who was at another screen
or at another point in the series. Only answers count as evidence, so one wrong guess can't lead to
another.

- **Proved:** a viewing stands as answered exactly when an answer is saved for it, and with that
  answer, whatever is guessed. Answering changes no other answer.
- **Proved:** only a person's reply saves an answer. That's a click or a key in the queue or under
  Runs, or a reply in the dialog that corrects a history. A guess becomes an answer only by a yes
  with nobody ticked, and only for viewings that had just that guess. It's only tested that the
  dialog waits for its buttons, and that nothing takes an answer away unasked.
- **Proved:** every viewing is with one or more people of the family, or with the guests, or
  unassigned, and only one of those. A pile lists each of its viewings once, and no others.
- A viewing with neither an answer nor a guess is unassigned. "Nobody remembers" keeps it there, and
  stops the page asking or guessing. Guests are never guessed, and can't be combined with people.

### The queue, and answering several runs

- **Proved:** every viewing with no answer is in one of the queue's questions, even if it has a
  guess. A run that's fully answered leaves the queue. Putting a question off saves no answer, and
  moves it after the rest.
- "Two people were at different points" comes before any guess on the card, and picking a run goes
  back to the top of the page. In a window under 832 pixels high, the queue leaves out its calendar
  to make room. The totals stay, and so do the profiles' calendars.
- A card lists related runs, by their earliest listed viewing. A series has two lists: the same
  chain of episodes (key A), and the rest of the series (key S). A film has one: films on the same
  screen at the same time of day (key A), where Unknown counts as a screen and as a time.
- **Proved:** while the card's own run has a viewing with no answer, the related runs list just
  their viewings that have none. If it all has one answer, they list just those that have exactly
  that answer, for a reply to change. With mixed answers, it has no lists.
- A reply *covers* the question's own ticked viewings, and the listed viewings of the added runs as
  they then stand. A yes with nobody ticked accepts the question's own guess. "Ask me later" puts
  off the question's own run alone.
- **Proved:** a reply answers every added viewing that it covers and doesn't hold back. Added runs
  change neither the answer nor which of the question's own viewings get it.
- The card says beforehand how many viewings each reply will answer, and how many it holds back and
  why. The page reports both numbers afterward, and one Undo takes back the whole reply. A reply
  that would answer nothing can't be given.
- No person or related run starts ticked, and ticked runs light up the drawings. Once something is
  ticked or unticked, the question and its ticks stay until it's answered or left. If its own answer
  changes meanwhile, as from another tab, the ticks don't pass to the viewings that it then lists.
- Under Runs, rows can be ticked singly, or all that the search and filters match, on every page. A
  reply covers their unanswered viewings, and none in a row that's now hidden. The ticks are dropped
  by a reply, by a change to the search or the filters, and on leaving Runs.
- When a paste or a screen's name changes the runs or the order of the viewings, the ticks in the
  queue and under Runs are dropped, and the queue forgets what was put off.

### Next episodes

- **Proved:** everyone has one next episode for each series that they've played, by an answer or a
  guess. What's next by answers alone follows the same rules.
- **Proved:** it follows their furthest episode, however briefly they played it. If they played less
  than half of the usual length, it's that episode again. Otherwise it's never one that they've
  played under that number, or that name if it has no number.
- **Proved:** it never passes over an episode that the family has after their furthest. Between two
  numbered episodes of a season, it takes the very next number. If they're behind the family in a
  season's numbers, only numbered episodes count, so a special can't send them past any.
- **Proved:** it moves to another season only by naming the episode that's assumed to end this one.
- A history doesn't say how long a season is, so the page says when it has had to assume. Where
  nobody has got further, a season after the first is taken to be as long as the one before.
- An episode with no number is put after those of its season that come before it in time, where a
  viewing with only a day counts as at noon, UTC. It's next when someone reaches it, and after it
  comes whatever follows in that order.

The proofs take each viewing's series, season and number as given, so a misread title can still send
someone to an episode that they've seen. The usual length isn't the real running time, and is only
tested.

### People and screens

- **Proved:** adding a person adds one, with that name and an id and a color number of their own.
  Renaming changes that person's name alone, and neither touches an answer.
- The page has eight colors, so a larger family shares them.
- **Proved:** removing a person keeps everyone else, and leaves their shared viewings with the
  others. What they watched alone loses its answer.
- Family lists each screen but "Unknown screen" as the history calls it, with its number of viewings
  and a field for the family's name. The most viewings come first, and ties go alphabetically. With
  no such screen there's no list.
- A screen *goes by* the family's name, or else the history's. That's what cards, reasons, tables,
  searches, filters and downloads use, for later pastes' viewings too. Screens that go by one name
  share their runs, their lists of films, their entry in a filter and what's learned about who uses
  them, but each keeps its row under Family.
- A name is saved on Enter or on leaving its field, as one Undo, and a blank puts back the history's
  own. Names are compared exactly, and are never themselves renamed, so two screens can swap.
- **Proved:** a name is kept as it's typed, but for the spaces around it. It's refused only if its
  screen is "Unknown screen", or it's that in any capitals. Naming never changes an answer, a person
  or another screen's name.
- **Proved:** clearing every name gives just the runs and guesses that the same history, people and
  answers have with none given.
- Erasing forgets the names. Where a download's viewings aren't saved, as after erasing, the names
  in it become the history's own.

### What earlier versions saved

- A history that was saved without its titles is read by the same rules, from titles that are worked
  out again. It doesn't show whether a numbered episode's title said "Season 1". So such a season is
  kept in one piece if it uses no number twice and some episode has a name of its own with no colon.
  Otherwise it's read as if its titles gave no season. Either way, its episodes can count toward the
  three.
- Misread parts and codes are put right without a paste, and keep their answers. The word that gave
  the season wasn't saved, so "Docks: Book 1: Season 2: Rain" is read as if that were "Part 2:", and
  "Docks Book 1: Part 2: Rain", with no colon before the book, stays as it was.
- What was misread from a table's columns stays so. So do the order of each day's saved lines, and a
  history that's already doubled.

## Known limits

These are bugs, which are still open.

- A download that's pasted back can count twice, after a warning, if a later paste has changed how
  its titles are read. That's so if its "Star Trek" has become "Star Trek: Picard", or if its films,
  on a screen that the family has named, have become a series.
- A table's season can be lost or misread without a word. "Docks: Fog (Episode 1)" ignores its
  Season if there's no Episode, `S2E1` under Episode is S1 E1 beside a blank Season, and "Season 1 -
  2019" is season 2019.
- If the full export was made partway through an evening and the short one later, that evening's
  later episodes are put too early, so the next episode can be one that's been played.
- In a desktop window of 375 by 700, or on a phone that's 360 wide, the answer buttons cover part of
  some questions.
- In a family of six, the names on the answer buttons are cut to a letter, even in a wide window.

Reading and adding:

- A column under an unknown heading is ignored without a word, so lengths under "Runtime" or "End"
  are lost, and someone can be guessed for two viewings that really overlapped.
- Episodes under an unknown heading, such as "Episode Title", are lost too: a day's are taken for
  one film and its repeats.
- A date with a short year first, such as 25/03/04, is read as day first, with no question.
- With no unit in the heading, a paste of nothing but short clips is read as hours, and one `6:30`
  or `45` makes seconds of every `0:45`.
- The page forgets which profile is shared, and picks the busiest for every paste.
- Only erasing takes out a wrong paste, and a paste empties Undo. A download has the answers, but
  pasting it in doesn't bring them back, and doesn't say so.
- Identical lines with only a day are one viewing, even if their lengths differ. So two sittings can
  leave an episode unfinished, and two people's plays share an answer, which goes to the longer.
- If the exports put a viewing on different days, as they may in another time zone, it counts twice.
  There's a warning only if that day has a saved viewing that's left unmatched.
- A download from another browser, under names that this one doesn't know, counts twice, after a
  warning.
- In a fresh browser, a download's screens that shared a name are one, so their overlaps can be
  missed.
- A browser has room for roughly 25,000 viewings, and fewest when their titles number the episode
  but give no season, or come from a table's Series and Title. Past that the page works, and says
  that it can't save. After a reload, the answers for what wasn't saved are lost.

Titles:

- Titles in another language, such as "Docks: Staffel 1: Regen (Folge 1)", can be taken for films.
- Some films are taken for episodes: "Fear Street Part 1: 1994", "Big Trucks 4x4 Adventure", and any
  with "N/A" or "-" under Episode. In a table, an episode called "Storm Part 1: Rain" is taken for a
  series.
- A double episode, such as S01E01-E02, counts as its first.
- If a part of a season numbers its episodes from 1 again, they're taken for the first part's.
- In a short export, three films of one franchise are a series, and two episodes of a series are two
  films. Such films are films again once they have times, and an older download doesn't match them.
- Arcs such as "Docks: Harbor Arc" and "Docks: Storm Arc" are separate series, so neither leads on
  to the other, and one with fewer than three titles stays under "Docks".

Runs, guesses and next episodes:

- Someone at the start of a season can be taken for whoever is furthest in the one before, and two
  people who swap screens at the same episode are mixed up.
- Without lengths, two people who keep level on one screen, or in a short export, are taken for one.
  With lengths, someone who plays most of an episode twice can be taken for two.
- A short spell of random picks makes several runs, and runs in order are merged where random picks
  outnumber them. A replay that's just ahead of someone, or two that are in order, can split their
  run.
- A favorite episode or three, played again every few days, make a new question each time round.
- One person can be guessed for both runs, where two people were at different points.
- In a short export, two people's episodes can make one run, which sends the one who's ahead back.
- A few seconds of a much later episode lose someone's place.
- A series whose only play lasted a minute counts as begun, with its second episode next.
- If nobody has played the episodes between, someone who's seasons behind is sent to the next
  season.

## The code

    stet test       # runs the tests, some of which need Chromium
    stet prove      # proves the claims
    stet release    # writes the site to site/dist

It's all in site/src.

| Where | What |
|-|-|
| rules/ | Viewings and their matches, the family, screens' names, verdicts, holding back and piles |
| reading/ | From pasted text to viewings (paste.stet), and what a paste adds (adding.stet) |
| titles/ | A title's series and episode. Begin at stages.stet, since the first stage is frozen |
| grouping/ | Series, chains and runs |
| guessing/ | Clues, guesses, the queue's order, related runs, and what a reply means |
| profiles/ | Next episodes, the rule that they're proved against, and the download |
| drawing/ | The layout of the calendar and of a series' staircase |
| sample/ | The made-up family |
| household.stet, asking.stet | The page's state: what's saved, and the question in hand |
| views/ | The screens, and their page tests, whose shared steps are in visit.tests |

It uses Stet's look, tables, tabs, dialogs, toasts, tooltips, shortcuts, uploads, avatars, icons and
undo. It leaves out MultiSelect, since a family is few enough to tick with one tap each, and
zoomable, since the drawings are for a glance and the tables have the detail. The card's lists
aren't data tables, since a table keeps its own selection, and these ticks have to last as long as
the half-made answer that they belong to. Nor is the list of screens, which is a short form in a
fixed order, with nothing to sort, search or select.
