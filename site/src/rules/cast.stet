// The people who may live in any village but the first. They can be given any plot and any hour,
// so a plea names no time, and no building but the one that its thing has to be `beside`.
// Adding, moving or removing anyone gives players other wishes. A plea can safely be reworded.
import ./need { Need }
import ./village { Landmark }

pub table Villager | title: Str  | need: Need      | beside: Landmark? | plea: Str {
  agnes            | "Agnes"     | :shade          | :bench            | "I’ve sat on this bench through three coronations, and been sunburnt at every one."
  otto             | "Otto"      | :shade          | none              | "I sell ice cream on this very spot. Mostly I sell soup."
  bell             | "Mr. Bell"  | :shade          | :school           | "I take my class out by the school to read, and the glare off the pages is blinding."
  juno             | "Juno"      | :climbing_tree  | none              | "I’m going to climb Everest. Mum says I have to start with a tree."
  milo             | "Milo"      | :climbing_tree  | :school           | "They won’t let us up the school drainpipe any more. What else is there?"
  wren             | "Wren"      | :climbing_tree  | none              | "I have a flag, a password and four members. All that the club lacks is branches."
  hal              | "Hal"       | :tall_oak       | none              | "I’ve named my ale Old Oak, and now people want to see it."
  ingrid           | "Ingrid"    | :tall_oak       | none              | "I’ve got a grant to study squirrels. The squirrels would like an oak."
  shaw             | "Rev. Shaw" | :tall_oak       | :chapel           | "Our postcards show a mighty oak by the chapel. I may have drawn it in."
  farah            | "Farah"     | :apples         | :bakery           | "A bakery with no apple tree! My turnovers are all turn and no over."
  jory             | "Jory"      | :apples         | none              | "I’ve inherited a cider press. So far I’ve tried turnips."
  tess             | "Tess"      | :apples         | none              | "My pony won’t take another step without an apple. We’re blocking the way."
  ivo              | "Ivo"       | :blossom        | none              | "My bees are threatening to move. They say there’s no blossom."
  hana             | "Hana"      | :blossom        | none              | "I’ve written two lines of a haiku. For the third I need falling petals."
  dunn             | "Mrs. Dunn" | :blossom        | :cottage          | "I’d give anything to open my cottage window and smell apple blossom."
  percy            | "Percy"     | :weeping_willow | none              | "I’ve been jilted, and there’s nothing suitable to sigh under."
  odile            | "Odile"     | :weeping_willow | none              | "I’m playing Ophelia. The willow is currently a coat stand."
  walt             | "Walt"      | :weeping_willow | none              | "The fish can see me coming. I need a willow to lurk behind."
  nell             | "Nell"      | :withies        | none              | "My sheep have eaten their hurdles. I need rods to weave more, and then I need my sheep."
  dafydd           | "Dafydd"    | :withies        | none              | "I’ve entered a coracle race. I understand that one brings a coracle."
  suki             | "Suki"      | :withies        | none              | "My runner beans have nothing to run up, and they’re eyeing the washing line."
  arlo             | "Arlo"      | :dead_tree      | none              | "An owl has moved into my wardrobe. Is there a hollow tree I could offer her?"
  rao              | "Dr. Rao"   | :dead_tree      | none              | "My stag beetles need dead wood, and everything here is so distressingly healthy."
  morwen           | "Morwen"    | :dead_tree      | none              | "I’m filming a ghost story, and this village is far too cheerful."
  bea              | "Bea"       | :log_bridge     | none              | "My best friend lives over the brook. We’re tired of shouting."
  gus              | "Gus"       | :log_bridge     | none              | "I carry my goat across this brook, and then she wants to go back."
  ida              | "Nurse Ida" | :log_bridge     | none              | "I have patients on both sides of the brook, and just one pair of dry socks."
  clem             | "Clem"      | :pond           | none              | "I won six ducks in a raffle, and I would like my bath back."
  zara             | "Zara"      | :pond           | none              | "I’ve built a model galleon with forty guns. She has never been wet."
  felix            | "Felix"     | :pond           | none              | "I chair the Newt Society. Members have begun to ask about the newt."
  anders           | "Anders"    | :current        | :mill             | "I’m the miller, and I turn that wheel by hand. Look at the size of this arm."
  priya            | "Priya"     | :current        | :mill             | "I’ve wired the mill to light the whole village. It only wants water."
  maud             | "Maud"      | :warm_stone     | none              | "My cat has taken the only warm chair. Find her a sunny stone, and I can sit down."
  benedict         | "Benedict"  | :warm_stone     | :bakery           | "The cat naps on my rising dough. Is there no warm stone by the bakery?"
  lark             | "Lark"      | :warm_stone     | none              | "I paint cats. They’ll only hold still on a stone in the sun."
  yuki             | "Yuki"      | :mossy_stone    | none              | "I’ve come a long way to contemplate a mossy stone. I’m trying not to mind."
  tobias           | "Tobias"    | :mossy_stone    | none              | "I bet my brother that a stone which doesn’t roll will gather moss. He wants proof."
  elsie            | "Elsie"     | :mossy_stone    | none              | "Fairies only sit on moss. Everyone knows that. No wonder we haven’t any."
}
