// The histories that page tests share. They're small, so every figure can be worked out by hand.

// There are five runs. Docks has two chains, which are both on the TV in the evening. Roses E2 is
// on while Docks E7 is, and Roses E5 follows on from the others on another screen.
pub const small_history = """
  Date, Title, Screen, Minutes
  2025-03-01 20:00, Docks S1E5, TV, 60
  2025-03-02 20:00, Docks S1E6, TV, 60
  2025-03-03 20:00, Docks S1E1, TV, 60
  2025-03-03 19:00, Roses S1E1, Tablet, 30
  2025-03-04 20:00, Docks S1E7, TV, 60
  2025-03-04 20:10, Roses S1E2, Tablet, 30
  2025-03-05 20:00, Docks S1E2, TV, 60
  2025-03-06 19:00, Roses S1E3, Tablet, 30
  2025-03-07 19:00, Roses S1E4, Tablet, 30
  2025-03-07 20:00, Docks S1E8, TV, 60
  2025-03-08 08:00, Roses S1E5, Phone, 30
  2025-03-08 20:00, Docks S2E1, TV, 60
  2025-03-09 20:00, Docks S1E3, TV, 60
  2025-03-10 14:00, Big Film, Laptop, 120
  """

// Under Runs, these are the TV's 4, the phone's 2, the laptop's 2 and the tablet's 1. The laptop is
// in a chain of its own.
pub const docks_history = """
  2025-03-01 20:00, Docks S1E1, TV, 45
  2025-03-02 20:00, Docks S1E2, TV, 45
  2025-03-03 08:00, Docks S1E3, Phone, 45
  2025-03-04 08:00, Docks S1E4, Phone, 45
  2025-03-05 13:00, Docks S1E5, Tablet, 45
  2025-03-05 23:00, Docks S1E1, Laptop, 45
  2025-03-06 20:00, Docks S1E6, TV, 45
  2025-03-06 23:00, Docks S1E2, Laptop, 45
  2025-03-07 20:00, Docks S1E7, TV, 45
  """

// Reef is the fifth run, and is on at once with Docks E4.
pub const docks_and_reef = docks_history + "\n2025-03-04 08:10, Reef S1E1, Laptop, 30"

// It makes six runs, on four screens and an unknown one.
pub const four_screens = """
  2025-03-01 08:00, Docks S1E1, Apple iPhone 12, 45
  2025-03-02 08:00, Docks S1E2, Apple iPhone 12, 45
  2025-03-03 08:00, Docks S1E3, Apple iPhone 15, 45
  2025-03-04 08:00, Reef S1E1, Apple iPhone 15, 30
  2025-03-05 20:00, Dune, Samsung 2015 Tizen TV, 120
  2025-03-06 20:00, Heat, Roku 3, 120
  2025-03-07 13:00, Up, , 90
  """

// Each row is a day of March 2025 and a title. Both of Netflix's exports have the latest first.
pub fn short_export(rows: [(Int, Text)]) -> Text {
  "Title,Date\n{rows.reversed().map(((day, title)) => "{title},3/{day}/25").join("\n")}"
}

pub fn full_export(rows: [(Int, Text)]) -> Text {
  lines = rows.reversed().map(((day, title)) => "2025-03-{day} 20:00:00,00:50:00,{title},,TV")
  "Start Time,Duration,Title,Supplemental Video Type,Device Type\n{lines.join("\n")}"
}

// Rows for either export, with a title a day from March 13.
pub fn daily(titles: [Text]) -> List<(Int, Text)> {
  List.filled_by(titles.size, i => (13 + i, titles[i]))
}
