# Reviews

## 2027-01-09, at 32ff0a3

I tried the built page in Chromium, and page steps in `stet eval`. These held:

- Twenty drawn histories of 60 overlapping viewings, with drawn replies and names, checked from the
  downloads. None was lost, nobody was guessed at two screens, and names changed no answer and left
  no trace once cleared.
- Odd names for screens (swapped, differing in capitals, with commas, quotes or a leading `=`) in
  filters and in downloads that were pasted back. Full storage, and saved data altered by hand.
- Both of Netflix's exports at 20,000 viewings, 10,000 episodes picked at random, and 8,000 films.
  A paste took up to 3 s, and a reply about 0.2 s at most.

### Bugs, worst first

Each starts afresh. The family is Ana and Ben, unless it says otherwise.

**1. Two people who are seasons apart are put in one run.** Ben is in season 1 and Ana in season 3:

    2025-03-01 20:00, Docks S1E1, TV, 45
    2025-03-02 20:00, Docks S3E7, TV, 45
    2025-03-03 20:00, Docks S1E2, TV, 45
    2025-03-04 20:00, Docks S3E8, TV, 45
    2025-03-05 20:00, Docks S1E3, TV, 45
    2025-03-06 20:00, Docks S3E9, TV, 45

- *Right:* the runs are S1 E1 to E3 and S3 E7 to E9. SPEC.md has the page notice two people at
  different points, and README.md says that they get separate runs. With four episodes each, they do.
- *Seen:* "S1 E1 to S3 E9", with 4 viewings, and "S1 E2 to S1 E3". Answer Ben for the first, and his
  next episode is S3 E10.
- With season 3 on "Phone", its run is under "Same chain of episodes" on the card for S1 E1, and
  S1 E2 to E3 isn't. Answer Ben for S1 E1, and both guesses are the wrong way round.
- It isn't only short histories. Ben plays S1 E1 to E10 on the TV at 20:00 on March 1 to 10, and E11
  and E12 on the 12th and 14th. Ana plays S4 E1 to E10 on a phone at 08:00, every other day from the
  11th. After Ben's first run is answered, hers says "Strong guess: Ben", and his next is S4 E11.

**2. Four replays, months later, merge two people's runs.** On 40 evenings from 2025-03-01, on "TV"
at 20:00 for 45 minutes, Ben's Docks S1 E1 to E20 alternate with Ana's S3 E1 to E20. Add these:

    2025-06-08 09:00, Docks S1E15, TV, 45
    2025-07-18 09:00, Docks S1E12, TV, 45
    2025-08-27 09:00, Docks S1E9, TV, 45
    2025-10-06 09:00, Docks S1E6, TV, 45

- *Right:* two evening runs of 20, and "Two people were at different points", for the same reasons.
  That's what the page gives without the last line. Nobody picked the evenings' episodes at random.
- *Seen:* one evening run, "S1 E1 to S3 E20", of 40 viewings, and no word of two people. One reply
  gives both people's episodes to one of them.

**3. An episode with "Part 1:" in its name leaves its series, if the season is a "Book".** Answer Ana
for all of these:

    2025-03-01 20:00, Avatar: Book 1: Imprisoned (Episode 6), TV, 23
    2025-03-02 20:00, Avatar: Book 1: Winter Solstice: Part 1: The Spirit World (Episode 7), TV, 23
    2025-03-03 20:00, Avatar: Book 1: Winter Solstice: Part 2: Avatar Roku (Episode 8), TV, 23

- *Right:* one series, with S1 E9 next. Each title gives its season by a word, and the same shape of
  title is read properly if the word is "Season".
- *Seen:* her next for Avatar is S1 E7, which she has played. She also has a series called "Avatar:
  Book 1: Winter Solstice", with S2 E9 next. The short export splits in the same way.
- Likewise "Evil Genius: Limited Series: Part 1: The Heist (Episode 1)" and its parts 2 and 3 become
  three seasons, "S1 E1 to S3 E3".

**4. A download that's pasted back counts twice, if a later paste has changed how its titles are
read.** Paste these, name the Roku "Bedroom", and download Unassigned:

    2025-03-01, Docks: Rain, Roku 3
    2025-03-02, Docks: Fog, Roku 3

Add `2025-03-03, Docks: Hail, Roku 3`, and then paste the download.

- *Right:* "There's nothing new to add", as it says if the Roku was never named. README.md says that
  pasting a download back adds nothing, and that names make no difference to what a paste adds.
- *Seen:* it adds 2 viewings, after the warning that they may be here already. Clearing the name
  leaves five viewings, and a run on a screen called "Bedroom". Only erasing takes them out.
- It also happens with no names. Paste `2025-03-01 20:00, Star Trek: Picard: Rain (Episode 1), TV, 45`
  and the like for Fog (Episode 2) a day later, and download. Add Hail (Episode 3), and paste the
  download. After the warning, it adds both again, as a series called "Star Trek".

**5. At 375 by 700, the answer buttons still cover some questions.** Use the made-up family in a
desktop window of that size, which has a scroll bar. Press 1 and then Y, eight times.

- *Right:* the title, screen, episodes and dates are in view, as in the ticket's case 8.
- *Seen:* on Orbit Nine, which has two people at different points, the dates are cut off. Five more
  of the first 20 cards are too, and Cold Case Cornwall's episodes are hidden as well. A phone that's
  375 wide shows them all, and one that's 360 wide hides the same six.

### Gaps, for the owner to decide

I saw each of these. They look deliberate, or README.md names them, but they could hurt someone.

- **A column of lengths under another heading is ignored, without a word.** With the headings
  `Date,Title,Screen,Runtime`, Titanic on the TV at 20:00 for 194 minutes is taken to last two hours.
  So a lone Ana is guessed for it and for an episode on a phone at 22:15. "Minutes watched",
  "duration_minutes" and an "End" column do the same. Should the page say which columns it skips?
- **A download loses the difference between screens that share a name.** Two episodes with no
  lengths start ten minutes apart on two iPhones, which are both named "Phone". A lone Ana is guessed
  for one. Paste the download into a fresh browser, and she's guessed for both.
- **A few seconds of a later episode lose someone's place.** After S1 E1 to E3, six seconds of S5 E9
  make the next episode "Finish S5 E9".
- **A series that was only glimpsed counts as begun.** If its one play is a minute of S1 E1, the next
  episode is S1 E2, since a minute is then its usual length.
- **In a short export, the person who's ahead can be sent back.** Ana plays "Fifth" and "Sixth", and
  a week later someone else starts the season with "Pilot" and "Second". They're one run, and Ana's
  next by her answers alone is "Pilot".
- **Titles in another language are films.** In the full export, "Docks: Staffel 1: Regen (Folge 1)"
  and the next episode are two films, so there's no next episode. The page doesn't say why.
