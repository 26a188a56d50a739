# Reviews

Bugs 1, 2, 3, 6, 7 and 8 have since been fixed, and so has "Season 2 Part 1" in bug 9. The rest are
still open.

## 2027-01-09, at 32ff0a3

I tried the built page in Chromium, and page steps in `stet eval`. These held:

- Twenty drawn histories of 60 overlapping viewings, with drawn replies and names, checked from the
  downloads. None was lost, nobody was guessed at two screens, and names changed no answer and left
  no trace once cleared.
- Odd names for screens (swapped, differing in capitals, with commas, quotes or a leading `=`) in
  filters and in downloads that were pasted back. Full storage, and saved data altered by hand.
- Both of Netflix's exports at 20,000 viewings, 10,000 episodes picked at random, and 8,000 films.
  A paste took up to 3 s, and a reply about 0.2 s at most.

### Bugs, worst first

Each starts afresh. The family is Ana and Ben, unless it says otherwise.

**1. Two people who are seasons apart are put in one run.** Ben is in season 1 and Ana in season 3:

    2025-03-01 20:00, Docks S1E1, TV, 45
    2025-03-02 20:00, Docks S3E7, TV, 45
    2025-03-03 20:00, Docks S1E2, TV, 45
    2025-03-04 20:00, Docks S3E8, TV, 45
    2025-03-05 20:00, Docks S1E3, TV, 45
    2025-03-06 20:00, Docks S3E9, TV, 45

- *Right:* the runs are S1 E1 to E3 and S3 E7 to E9. SPEC.md has the page notice two people at
  different points, and README.md says that they get separate runs. With four episodes each, they do.
- *Seen:* "S1 E1 to S3 E9", with 4 viewings, and "S1 E2 to S1 E3". Answer Ben for the first, and his
  next episode is S3 E10.
- With season 3 on "Phone", its run is under "Same chain of episodes" on the card for S1 E1, and
  S1 E2 to E3 isn't. Answer Ben for S1 E1, and both guesses are the wrong way round.
- It isn't only short histories. Ben plays S1 E1 to E10 on the TV at 20:00 on March 1 to 10, and E11
  and E12 on the 12th and 14th. Ana plays S4 E1 to E10 on a phone at 08:00, every other day from the
  11th. After Ben's first run is answered, hers says "Strong guess: Ben", and his next is S4 E11.

**2. Four replays, months later, merge two people's runs.** On 40 evenings from 2025-03-01, on "TV"
at 20:00 for 45 minutes, Ben's Docks S1 E1 to E20 alternate with Ana's S3 E1 to E20. Add these:

    2025-06-08 09:00, Docks S1E15, TV, 45
    2025-07-18 09:00, Docks S1E12, TV, 45
    2025-08-27 09:00, Docks S1E9, TV, 45
    2025-10-06 09:00, Docks S1E6, TV, 45

- *Right:* two evening runs of 20, and "Two people were at different points", for the same reasons.
  That's what the page gives without the last line. Nobody picked the evenings' episodes at random.
- *Seen:* one evening run, "S1 E1 to S3 E20", of 40 viewings, and no word of two people. One reply
  gives both people's episodes to one of them.

**3. An episode with "Part 1:" in its name leaves its series, if the season is a "Book".** Answer Ana
for all of these:

    2025-03-01 20:00, Avatar: Book 1: Imprisoned (Episode 6), TV, 23
    2025-03-02 20:00, Avatar: Book 1: Winter Solstice: Part 1: The Spirit World (Episode 7), TV, 23
    2025-03-03 20:00, Avatar: Book 1: Winter Solstice: Part 2: Avatar Roku (Episode 8), TV, 23

- *Right:* one series, with S1 E9 next. Each title gives its season by a word, and the same shape of
  title is read properly if the word is "Season".
- *Seen:* her next for Avatar is S1 E7, which she has played. She also has a series called "Avatar:
  Book 1: Winter Solstice", with S2 E9 next. The short export splits in the same way.
- Likewise "Evil Genius: Limited Series: Part 1: The Heist (Episode 1)" and its parts 2 and 3 become
  three seasons, "S1 E1 to S3 E3".

**4. A download that's pasted back counts twice, if a later paste has changed how its titles are
read.** Paste these, name the Roku "Bedroom", and download Unassigned:

    2025-03-01, Docks: Rain, Roku 3
    2025-03-02, Docks: Fog, Roku 3

Add `2025-03-03, Docks: Hail, Roku 3`, and then paste the download.

- *Right:* "There's nothing new to add", as it says if the Roku was never named. README.md says that
  pasting a download back adds nothing, and that names make no difference to what a paste adds.
- *Seen:* it adds 2 viewings, after the warning that they may be here already. Clearing the name
  leaves five viewings, and a run on a screen called "Bedroom". Only erasing takes them out.
- It also happens with no names. Paste `2025-03-01 20:00, Star Trek: Picard: Rain (Episode 1), TV, 45`
  and the like for Fog (Episode 2) a day later, and download. Add Hail (Episode 3), and paste the
  download. After the warning, it adds both again, as a series called "Star Trek".

**5. At 375 by 700, the answer buttons still cover some questions.** Use the made-up family in a
desktop window of that size, which has a scroll bar. Press 1 and then Y, eight times.

- *Right:* the title, screen, episodes and dates are in view, as in the ticket's case 8.
- *Seen:* on Orbit Nine, which has two people at different points, the dates are cut off. Five more
  of the first 20 cards are too, and Cold Case Cornwall's episodes are hidden as well. A phone that's
  375 wide shows them all, and one that's 360 wide hides the same six.

### Gaps, for the owner to decide

I saw each of these. They look deliberate, or README.md names them, but they could hurt someone.

- **A column of lengths under another heading is ignored, without a word.** With the headings
  `Date,Title,Screen,Runtime`, Titanic on the TV at 20:00 for 194 minutes is taken to last two hours.
  So a lone Ana is guessed for it and for an episode on a phone at 22:15. "Minutes watched",
  "duration_minutes" and an "End" column do the same. Should the page say which columns it skips?
- **A download loses the difference between screens that share a name.** Two episodes with no
  lengths start ten minutes apart on two iPhones, which are both named "Phone". A lone Ana is guessed
  for one. Paste the download into a fresh browser, and she's guessed for both.
- **A few seconds of a later episode lose someone's place.** After S1 E1 to E3, six seconds of S5 E9
  make the next episode "Finish S5 E9".
- **A series that was only glimpsed counts as begun.** If its one play is a minute of S1 E1, the next
  episode is S1 E2, since a minute is then its usual length.
- **In a short export, the person who's ahead can be sent back.** Ana plays "Fifth" and "Sixth", and
  a week later someone else starts the season with "Pilot" and "Second". They're one run, and Ana's
  next by her answers alone is "Pilot".
- **Titles in another language are films.** In the full export, "Docks: Staffel 1: Regen (Folge 1)"
  and the next episode are two films, so there's no next episode. The page doesn't say why.

## 2027-01-09, a second review, at 866a554

The code is as it was above, so those bugs stand, and the numbers here carry on from them. I tried
the built page in Chromium, and looked at pauses, the order within a day, other kinds of table,
larger families and getting work back. These held:

- Twelve drawn histories of 45 viewings across a change of the clocks, with replies under Runs and
  by the keys, and with people removed. Nobody was put at two screens, 52 next episodes agreed with
  a model of my own, and 88 steps of Undo and of Redo each gave back just what had been saved.
- Going Back to the page after another tab's answers, Ctrl+Z behind a dialog, a double click on
  Remove, and a second paste after one of 30,000 viewings that couldn't be saved.

### Bugs, worst first

Each starts afresh. The family is Ana and Ben, unless it says otherwise.

**6. Two people swap places if one catches up just before a new season.** Ana only ever uses the TV
in the evening, and Ben the phone in the morning. Answer each one's run of season 1:

    2025-01-01 20:00, Docks S1E1, TV, 45
    2025-01-02 20:00, Docks S1E2, TV, 45
    2025-05-20 08:00, Docks S1E1, Phone, 45
    2025-05-21 08:00, Docks S1E2, Phone, 45
    2025-06-01 20:00, Docks S2E1, TV, 45
    2025-06-02 20:00, Docks S2E2, TV, 45
    2025-06-03 20:00, Docks S2E3, TV, 45
    2025-06-10 08:00, Docks S2E1, Phone, 45

- *Right:* season 2 on the TV is Ana's, with S2 E4 next, and Ben's next is S2 E2. Episode order fits
  both, and every answer ties each screen and time to one of them. With Ben's season 1 a month
  earlier, the page does find one run on each screen.
- *Seen:* the TV's season 2 says "Strong guess: Ben" and "Ana was at another point in this series".
  The phone's is guessed for Ana, and they get each other's next episodes. Ana's first card lists
  Ben's season 2 under "Same chain of episodes". It's the same with eight episodes a season.

**7. One viewer is taken for several, if the days run backward and each day's lines run forward.**
A list that's kept in order comes out so when it's sorted by date, with the newest first:

    2025-03-02, Docks S1E4
    2025-03-02, Docks S1E5
    2025-03-02, Docks S1E6
    2025-03-01, Docks S1E1
    2025-03-01, Docks S1E2
    2025-03-01, Docks S1E3

- *Right:* one run, S1 E1 to E6, as when March 1 comes first. No date or number goes back, and
  README.md says that such a series is never said to have two people at different points.
- *Seen:* three runs (E1 and E4, E2 and E5, E3 and E6), and "Two people were at different points".
  Answer Ana for the first, and Ben is guessed for the other four episodes.

**8. A time such as `20:00-23:00` lets someone be guessed at two screens at once.** Ana is alone:

    Date,Time,Title,Screen,Minutes
    2025-03-01,20:00-23:00,Titanic,TV,180
    2025-03-01,20:15-21:00,Docks S1E1,Phone,45

- *Right:* she's guessed for one at most, as when the times are `20:00` and `20:15`. Or the lines
  are left out and reported, as `20:00 - 23:00` is. SPEC.md rules out a guess at two screens.
- *Seen:* both are added with no remark, shown at 8:00 and 8:15 PM, and guessed to be hers. Answer
  Ana for Docks, and Titanic still says "Guess: Ana".

**9. A table's season is lost or misread, without a word.** Answer Ana for both:

    Date,Title,Season
    2025-03-01,Docks: Rain (Episode 8),1
    2025-03-02,Docks: Fog (Episode 1),2

- *Right:* Fog is S2 E1, and S2 E2 is next. The first screen says that a Season column is read.
- *Seen:* Fog is S1 E1, and her next is S1 E9.
- Under `Date,Title,Season,Episode`, the row `2025-03-02,Docks,Season 2 Part 1,1` is S1 E1 too, and
  so is `2025-03-02,Docks,,S2E1`. A Season of "Season 1 - 2019" is season 2019.

**10. With both of Netflix's exports, the next episode can be one that's been played.** The full one
was made partway through an evening, and the short one later. Add both, in either order, and answer
Ana for everything. The device is in UTC.

    Title,Date
    "Docks: Season 1: Snow","3/14/25"
    "Docks: Season 1: Hail","3/14/25"
    "Docks: Season 1: Fog","3/14/25"
    "Docks: Season 1: Rain","3/13/25"

The full one has "Docks: Season 1: Rain (Episode 1)" and "Docks: Season 1: Fog (Episode 2)", on the
TV for 45 minutes at 20:00 on March 13 and 14.

- *Right:* "After S1 “Snow”", as with the short export alone. That shows Hail and Snow after Fog,
  and README.md puts an episode with no number after those that were played before it.
- *Seen:* her next is S1 E3, which is Hail.

**11. In a family of six, the names on the answer buttons can't be read.** Add Maya, Mark, Tom, Iris,
Otto and Zoe, and open any question in a window that's 1366 or 1920 wide.

- *Right:* a name of four letters is shown whole.
- *Seen:* Maya and Mark are both "M…" beside an "M", and differ only in color until one is ticked.

### Gaps, for the owner to decide

I saw each of these. They look deliberate, or README.md names them, but they could hurt someone.

- **The page forgets which profile is shared.** If a private profile is busier than the shared one,
  it's the one that's chosen for every later paste of the full export. The account says "5 viewings
  on 1 screen", and only the menu under it names the profile. One click adds them for good.
- **Answers can't be got back.** The only way to take out a wrong paste is to erase everything. A
  download has each answer, but pasting it in afterward drops them all, and doesn't say so. A paste
  also empties Undo, so a person who was removed just before it can't be brought back.
- **Episodes under an unknown heading are dropped as repeats.** Under the headings
  `Date,Show,Season,Episode Title`, three episodes on one day become one film, "Skipping 2 repeated
  viewings". "Episode Number" does the same. It's the first review's gap, but this loses viewings.
- **Two sittings on one day are one, even if their lengths differ.** With only days, plays of 20 and
  22 minutes of a 45-minute episode leave "Finish S1 E3".
- **Someone who's seasons behind is sent to the next season.** Ana has played S1 E1 and E2, and the
  history has only S3 E9 and E10 besides. Her next is "S2 E1", "If S1 E2 ended its season".
- **A favorite makes a question each time.** S1 E1 on the same tablet every third morning, 100 times,
  is 100 runs. Going round three episodes 33 times is 33.
- **One person can be guessed for both of two people's runs.** Once Ana is answered for another
  series on that screen and at that time, both say "Ana (guess)", beside "Two people were at
  different points".
- **Dates such as 25/03/04, with the year first, are read as day first,** with no question. Three
  episodes from one week of 2025 land in 2004, 2027 and 2028, and the next episode is wrong.
- **Some films become series, and a double episode counts as one.** "Fear Street Part 1: 1994" gets a
  next episode, and so does a film with "N/A" or "-" under Episode. After "Docks S01E01-E02", the
  next is S1 E2.
