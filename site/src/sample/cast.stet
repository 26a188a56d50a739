// A made-up family and its routines, for trying the page and for measuring its guesses.

pub table Member | label: Str | habits: Str {
  maya           | "Maya"     | "has the kitchen tablet at lunch, and the TV late at night"
  tom            | "Tom"      | "watches on his phone on the train, and most evenings with Maya"
  iris           | "Iris"     | "is sixteen, and never lets go of the laptop"
  otto           | "Otto"     | "is six, and has cartoons at breakfast and after school"
}

pub table Spot | screen: Str      | minute_of_day: Int {
  breakfast    | "Kitchen tablet" | 7 * 60
  lunch        | "Kitchen tablet" | 12 * 60 + 20
  train_in     | "Phone"          | 7 * 60 + 45
  train_home   | "Phone"          | 17 * 60 + 20
  homework     | "Laptop"         | 19 * 60 + 40
  lights_out   | "Laptop"         | 22 * 60 + 10
  elevenses    | "Living room TV" | 10 * 60
  tea_time     | "Living room TV" | 15 * 60 + 30
  supper       | "Living room TV" | 18 * 60
  sofa         | "Living room TV" | 20 * 60
  nightcap     | "Living room TV" | 22 * 60 + 15
}

// Who watches, and where. Nobody in `who` means a guest. `spots` are picked from evenly, so a
// favorite is listed twice.
pub table Party | who: [Member]               | spots: [Spot] {
  parents       | [:maya, :tom]               | [:sofa]
  everyone      | [:maya, :tom, :iris, :otto] | [:supper]
  maya_late     | [:maya]                     | [:nightcap, :nightcap, :lunch]
  maya_lunch    | [:maya]                     | [:lunch]
  tom_late      | [:tom]                      | [:nightcap]
  tom_train     | [:tom]                      | [:train_in, :train_in, :train_home]
  iris_early    | [:iris]                     | [:homework, :homework, :lights_out]
  iris_late     | [:iris]                     | [:lights_out, :lights_out, :sofa]
  otto          | [:otto]                     | [:breakfast, :tea_time]
  grandma       | []                          | [:elevenses]
}

// `pace` is on how many days in a hundred it's watched, from day `from` on. A film has one episode.
pub table Routine | show: Str | party: Party | from: Int | pace: Int | episodes: Int
    | minutes: Int {
  cornwall   | "Cold Case Cornwall"     | :parents    | 2   | 16  | 80  | 45
  ministry   | "The Ministry"           | :parents    | 380 | 14  | 70  | 50
  crowns     | "Paper Crowns"           | :parents    | 800 | 11  | 60  | 55
  harbor     | "Harbor Lights"          | :maya_late  | 20  | 14  | 100 | 45
  harbor_too | "Harbor Lights"          | :tom_train  | 210 | 8   | 100 | 45
  ferry      | "The Night Ferry"        | :maya_late  | 640 | 12  | 60  | 48
  ferry_too  | "The Night Ferry"        | :tom_late   | 760 | 7   | 60  | 48
  soup       | "The Great Soup-Off"     | :maya_lunch | 5   | 13  | 120 | 40
  gardens    | "Gardens of Nowhere"     | :maya_lunch | 660 | 8   | 60  | 28
  orbit      | "Orbit Nine"             | :iris_early | 90  | 15  | 110 | 43
  orbit_too  | "Orbit Nine"             | :tom_train  | 300 | 8   | 110 | 43
  sheds      | "Shed Kings"             | :tom_train  | 0   | 16  | 50  | 26
  westbrook  | "Westbrook High"         | :iris_early | 0   | 12  | 140 | 24
  moths      | "Moth Queen"             | :iris_late  | 690 | 14  | 80  | 24
  puddle     | "Captain Puddle"         | :otto       | 0   | 14  | 30  | 12
  dinos      | "Dino Post Office"       | :otto       | 240 | 12  | 100 | 22
  engineers  | "Tiny Engineers"         | :otto       | 780 | 11  | 80  | 22
  planet     | "Wild Planet"            | :everyone   | 60  | 3   | 50  | 52
  vicarage   | "Murder at the Vicarage" | :grandma    | 716 | 80  | 14  | 55
  llama      | "The Llama Who Knew"     | :everyone   | 130 | 100 | 1   | 96
  snowed     | "Snowed In Again"        | :everyone   | 358 | 100 | 1   | 104
  lisbon     | "A Quiet Year in Lisbon" | :parents    | 520 | 100 | 1   | 118
  prom       | "Prom Night on Mars"     | :iris_early | 905 | 100 | 1   | 91
}

// Otto picks this one's episodes at random, and never tires of them.
pub fn Routine.is_shuffled(self) -> Bool { self == :puddle }
