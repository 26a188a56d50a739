// Plays the made-up family's routines out over three years.
import random
import time { Date }
import ../rules/family { Answer, Audience, Family, PersonId }
import ../rules/viewing { Episode, Viewing, day, minute }
import ./cast { Member, Routine, Spot }

const first_date = Date { year: 2024, month: 1, day: 1 }
const days = 1096
const per_season = 10

// A viewing, and who really watched it.
pub data Watched { viewing: Viewing, who: List<Member> }

pub fn Watched.answer(self) -> Answer {
  audience = Audience.of(@who.map(member => PersonId(Int(member)))) else return :guest
  :people(audience)
}

// Their ids and their colors follow the order of `Member`.
pub fn members() -> Family {
  var family = Family()
  for member in Member.all { family.add_person(member.label) }
  family
}

// It's the same every time.
pub fn live_three_years() -> List<Watched> {
  var rng = random.new(11), played = List.filled(Routine.all.size, 0), diary = List<Watched>()
  for day_index in 0..days {
    var today = List<Watched>()
    for index, routine in Routine.all {
      if day_index < routine.from or rng.below(100) >= routine.pace { continue }
      spot = routine.party.spots[rng.below(routine.party.spots.size)]
      var start =
        (first_date.day_number() + day_index) * day + (spot.minute_of_day + rng.below(35)) * minute
      for _ in 0..(if rng.below(3) == 0 { 2 } else { 1 }) {
        if played[index] == routine.episodes and not routine.is_shuffled() { break }
        step = if routine.is_shuffled() { rng.below(routine.episodes) } else { played[index] }
        next = watch(routine, step, spot, start)
        if today.any(earlier => gets_in_the_way(earlier, next)) { break }
        start = next.viewing.end()
        played[index] += 1
        today.push(next)
      }
    }

    diary.append(today)
  }

  diary
}

fn watch(routine: Routine, step: Int, spot: Spot, start: Int) -> Watched {
  episode = Episode { season: step / per_season + 1, number: step % per_season + 1 }
  viewing = Viewing {
    show: routine.show,
    episode: if routine.episodes > 1 { episode } else { none },
    screen: spot.screen,
    start,
    seconds: routine.minutes * minute,
  }

  Watched { viewing, who: routine.party.who }
}

fn gets_in_the_way(a: Watched, b: Watched) -> Bool {
  is_shared = a.viewing.screen == b.viewing.screen or a.who.any(member => b.who.has(member))
  is_shared and a.viewing.start < b.viewing.end() and b.viewing.start < a.viewing.end()
}
