// The people who may live in any village but the first. They can be given any plot and any hour,
// so a plea names no time, and no building but the one that its thing has to be `beside`.
// Adding, moving or removing anyone gives players other wishes. A plea can safely be reworded.
import ./need { Need }
import ./village { Landmark }

pub data Villager { name: Text, need: Need, beside: Landmark? = none, plea: Text }

pub const cast: List<Villager> = [
  Villager { name: "Agnes", need: :shade, beside: :bench, plea: "I’ve sat on this bench through three coronations, and been sunburnt at every one." },
  Villager { name: "Otto", need: :shade, plea: "I sell ice cream on this very spot. Mostly I sell soup." },
  Villager { name: "Mr. Bell", need: :shade, beside: :school, plea: "I take my class out by the school to read, and the glare off the pages is blinding." },
  Villager { name: "Juno", need: :climbing_tree, plea: "I’m going to climb Everest. Mum says I have to start with a tree." },
  Villager { name: "Milo", need: :climbing_tree, beside: :school, plea: "They won’t let us up the school drainpipe any more. What else is there?" },
  Villager { name: "Wren", need: :climbing_tree, plea: "I have a flag, a password and four members. All that the club lacks is branches." },
  Villager { name: "Hal", need: :tall_oak, plea: "I’ve named my ale Old Oak, and now people want to see it." },
  Villager { name: "Ingrid", need: :tall_oak, plea: "I’ve got a grant to study squirrels. The squirrels would like an oak." },
  Villager { name: "Rev. Shaw", need: :tall_oak, beside: :chapel, plea: "Our postcards show a mighty oak by the chapel. I may have drawn it in." },
  Villager { name: "Farah", need: :apples, beside: :bakery, plea: "A bakery with no apple tree! My turnovers are all turn and no over." },
  Villager { name: "Jory", need: :apples, plea: "I’ve inherited a cider press. So far I’ve tried turnips." },
  Villager { name: "Tess", need: :apples, plea: "My pony won’t take another step without an apple. We’re blocking the way." },
  Villager { name: "Ivo", need: :blossom, plea: "My bees are threatening to move. They say there’s no blossom." },
  Villager { name: "Hana", need: :blossom, plea: "I’ve written two lines of a haiku. For the third I need falling petals." },
  Villager { name: "Mrs. Dunn", need: :blossom, beside: :cottage, plea: "I’d give anything to open my cottage window and smell apple blossom." },
  Villager { name: "Percy", need: :weeping_willow, plea: "I’ve been jilted, and there’s nothing suitable to sigh under." },
  Villager { name: "Odile", need: :weeping_willow, plea: "I’m playing Ophelia. The willow is currently a coat stand." },
  Villager { name: "Walt", need: :weeping_willow, plea: "The fish can see me coming. I need a willow to lurk behind." },
  Villager { name: "Nell", need: :withies, plea: "My sheep have eaten their hurdles. I need rods to weave more, and then I need my sheep." },
  Villager { name: "Dafydd", need: :withies, plea: "I’ve entered a coracle race. I understand that one brings a coracle." },
  Villager { name: "Suki", need: :withies, plea: "My runner beans have nothing to run up, and they’re eyeing the washing line." },
  Villager { name: "Arlo", need: :dead_tree, plea: "An owl has moved into my wardrobe. Is there a hollow tree I could offer her?" },
  Villager { name: "Dr. Rao", need: :dead_tree, plea: "My stag beetles need dead wood, and everything here is so distressingly healthy." },
  Villager { name: "Morwen", need: :dead_tree, plea: "I’m filming a ghost story, and this village is far too cheerful." },
  Villager { name: "Bea", need: :log_bridge, plea: "My best friend lives over the brook. We’re tired of shouting." },
  Villager { name: "Gus", need: :log_bridge, plea: "I carry my goat across this brook, and then she wants to go back." },
  Villager { name: "Nurse Ida", need: :log_bridge, plea: "I have patients on both sides of the brook, and just one pair of dry socks." },
  Villager { name: "Clem", need: :pond, plea: "I won six ducks in a raffle, and I would like my bath back." },
  Villager { name: "Zara", need: :pond, plea: "I’ve built a model galleon with forty guns. She has never been wet." },
  Villager { name: "Felix", need: :pond, plea: "I chair the Newt Society. Members have begun to ask about the newt." },
  Villager { name: "Anders", need: :current, beside: :mill, plea: "I’m the miller, and I turn that wheel by hand. Look at the size of this arm." },
  Villager { name: "Priya", need: :current, beside: :mill, plea: "I’ve wired the mill to light the whole village. It only wants water." },
  Villager { name: "Maud", need: :warm_stone, plea: "My cat has taken the only warm chair. Find her a sunny stone, and I can sit down." },
  Villager { name: "Benedict", need: :warm_stone, beside: :bakery, plea: "The cat naps on my rising dough. Is there no warm stone by the bakery?" },
  Villager { name: "Lark", need: :warm_stone, plea: "I paint cats. They’ll only hold still on a stone in the sun." },
  Villager { name: "Yuki", need: :mossy_stone, plea: "I’ve come a long way to contemplate a mossy stone. I’m trying not to mind." },
  Villager { name: "Tobias", need: :mossy_stone, plea: "I bet my brother that a stone which doesn’t roll will gather moss. He wants proof." },
  Villager { name: "Elsie", need: :mossy_stone, plea: "Fairies only sit on moss. Everyone knows that. No wonder we haven’t any." },
]
