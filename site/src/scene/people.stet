// The villagers, and the small things that turn up once they have what they wanted.
import ../rules/cast
import ../rules/first_village { first_wishes }
import ../rules/need { Need }
import ../rules/wishes { Wish }

const coats: [Literal] = [
  "#9a62a8", "#e2603c", "#35609c", "#e9b23a", "#2f9a8a", "#4c4a58", "#d45d87",
]

const skins: [Literal] = ["#f5d2b3", "#e2ae86", "#f0c6a0", "#8d5a3b", "#bf8558", "#efcdb4"]

const hairs: [Literal] = [
  "#e9e6e0", "#b5562b", "#4a3526", "#211a17", "#2d2320", "#8f8a82", "#6b4a2c", "#dcb35c", "#7a3f26",
]

// People look the same in every village that they live in.
const everyone: List<Text> =
  first_wishes.map(wish => wish.asker) + cast.Villager.all.map(villager => villager.title)

pub view Person(wish: Wish) {
  number = everyone.find(wish.asker) else 0

  <path d="M-2 0v-6M2 0v-6" stroke="#40342c" stroke-width="2.4" stroke-linecap="round"/>
  <path d="M-5.5-5q0-12 5.5-12t5.5 12z" fill={coats[number % coats.size]}/>
  <circle cy="-20" r="4.6" fill={skins[number % skins.size]}/>
  <path d="M-5-19a5.1 5.6 0 1 1 10 0q-1-3-4-4-3 2-6 4" fill={hairs[number % hairs.size]}/>
}

pub view Portrait(wish: Wish) {
  <svg class="portrait" viewBox="-10 -29 20 20" aria-hidden="true"><Person wish={wish}/></svg>
}

// Someone on the plot that they care about, either waiting or enjoying it.
pub view Villager(wish: Wish, is_happy: Bool) {
  (x, y) = if is_happy { perch(wish.need) } else { (19, 9) }

  <g class="villager" class.happy={is_happy}>
    if is_happy { <Delight need={wish.need}/> }
    <g transform="translate({x} {y})"><Person wish={wish}/></g>
  </g>
}

// Where someone who's content sits or stands, measured from the middle of the plot.
pub table perch(need: Need) -> (Int, Int) {
  :shade         => (2, 3)
  :climbing_tree => (15, -14)
  :log_bridge    => (0, -5)
  :tall_oak      => (19, -4)
  else           => (19, 9)
}

view Delight(need: Need) {
  match need {
    :warm_stone => <Cat/>
    :dead_tree => <Owl/>
    :pond => <Frog/>
    :tall_oak => <path d="M12-33v25h14v-25" fill="none" stroke="#f0dfb5" stroke-width="1.6"/>
    :weeping_willow => <Easel/>
    :apples | :withies => <Basket/>
    :shade | :climbing_tree | :blossom | :log_bridge | :current | :mossy_stone => {}
  }
}

view Basket() {
  <path d="M-1 9h13l-2 7h-9zM1 9q4.5-9 9 0" fill="#d9a352" stroke="#8a5f2b"/>
}

view Cat() {
  <ellipse cy="-17" rx="9" ry="5" fill="#e8893a"/>
  <path d="M4-18v-9l3 2h2l3-2v9q-4 3-8 0" fill="#f09d50"/>
  <path d="M-8-16q-6 3-3 9" fill="none" stroke="#e8893a" stroke-width="2.6" stroke-linecap="round"/>
}

view Owl() {
  <path d="M5-30q-3-8 0-15l3 2h4l3-2q3 7 0 15-5 3-10 0" fill="#8a5f3b"/>
  <path d="M7.5-39h0M12.5-39h0" stroke="#fff3c9" stroke-width="4.4" stroke-linecap="round"/>
  <path d="M7.5-39h0M12.5-39h0" stroke="#2a211b" stroke-width="1.8" stroke-linecap="round"/>
}

view Frog() {
  <ellipse cx="-5" cy="-3" rx="5" ry="3.5" fill="#2f7d32"/>
  <path d="M-7-7h0M-3-7h0" stroke="#e8f3a8" stroke-width="2.8" stroke-linecap="round"/>
}

view Easel() {
  <path d="M28 18l5-24 5 24" fill="none" stroke="#6d4b30" stroke-width="1.4"/>
  <path d="M27-3h12v11H27z" fill="#fffaf0"/>
  <circle cx="33" cy="2" r="3" fill="#86b552"/>
}
