// One picture of the village, in whichever year it's given.
import ../rules/growth { century }
import ../rules/ledger { Request }
import ../rules/need { Need }
import ../rules/spot { Spot, all_spots }
import ../rules/village { Village }
import ./buildings { Building }
import ./land { Land }
import ./markers { Spotlight, Tags, Zones, whereabouts }
import ./people { Villager }
import ./plants { DeadTree, FallenLog, LivingTree, Stone }
import ./projection { picture_height, picture_width, standing_on }

// Nearer things are drawn later, so that they cover what's behind them.
const back_to_front: List<Spot> = all_spots.sorted_by(spot => spot.column + spot.row)

// The children are drawn over the village. Those who made the requests live only in the present.
pub view Diorama(
  village: Village,
  requests: [Request],
  picked: Request?,
  children: view(),
  ...svg,
) {
  live callers = requests.filter(request => village.year == century and request.standing != :missed)
  live places = @callers.map(request => whereabouts(request.wish, village))

  <svg class="diorama" viewBox="0 0 {picture_width} {picture_height}" ...>
    <g class="scenery" aria-hidden="true">
      <Land village={village}/>
      <Zones requests={requests}/>
      for spot in back_to_front key spot.index() {
        hides_someone = spot.shifted(-1, -1) is some(behind) and @places.has(behind)
        <g transform={standing_on(spot)} data-spot={spot.name()} class.in-the-way={hides_someone}>
          <Occupant village={village} spot={spot}/>
          for i, request in @callers key request.wish.asker {
            if @places.get(i) == spot {
              <Villager wish={request.wish} is_happy={request.standing == :granted}/>
            }
          }
        </g>
      }
    </g>
    if picked is some(request) {
      <Spotlight wish={request.wish} is_named={not @callers.has(request)}/>
    }
    <Tags requests={@callers} village={village}/>
    children()
  </svg>
}

view Occupant(village: Village, spot: Spot) {
  plot = village.plot(spot)

  if plot.ground is :built(landmark) {
    has_current = spot.shifted(1, 0) is some(race) and Need.current.is_at(village, race)
    <Building landmark={landmark} year={village.year} is_wheel_turning={has_current}/>
  }

  match plot.cover {
    :bare => {}
    :stone => <Stone is_mossy={village.year > 0 and Need.mossy_stone.is_at(village, spot)}/>
    :tree(tree) => <LivingTree tree={tree}/>
    :dead_tree(height, _) => <DeadTree height={height}/>
    :log(_) => <FallenLog/>
  }
}
