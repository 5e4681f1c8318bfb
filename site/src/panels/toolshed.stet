import icons { Icon }
import ../rules/tree { Tree }
import ../scene/plants { LivingTree, Stone }
import ../state/hand
import ../words/deeds { explain_refusal }
import ../words/tools { Tool, advice }

pub view Toolshed() {
  <section class="toolshed" aria-label="Tools">
    <div class="tools">
      for tool in Tool.all {
        <button class="plain" aria-pressed={hand.tool == tool} on.click={hand.choose(tool)}>
          <ToolPicture tool={tool}/>
          {tool.title}
        </button>
      }
    </div>
    <p id="advice" role="status" class.refused={hand.refusal is not none}>
      if hand.refusal is some(refusal) {
        {explain_refusal(refusal)}
      } else if hand.carried is some(spot) {
        "You’re carrying the stone from {spot.name()}. Choose where to set it down."
      } else {
        {advice(hand.tool)}
      }
    </p>
  </section>
}

view ToolPicture(tool: Tool) {
  <span class="picture" aria-hidden="true">
    match tool {
      :prune => <Icon name={icons.scissors}/>
      :fell => <Icon name={icons.axe}/>
      :dig => <Icon name={icons.shovel}/>
      :fill => <Icon name={icons.droplet_off}/>
      :stone => <svg class="sprite" viewBox="-22 -28 44 44"><Stone/></svg>
      :acorn | :poplar | :willow | :apple => {
        species = tool.sows else return
        <svg
          class="sprite"
          viewBox={if species == :apple { "-30 -52 60 60" } else { "-50 -96 100 104" }}
        >
          <LivingTree tree={Tree { species, age: 70, is_pruned: species == :apple }}/>
        </svg>
      }
    }
  </span>
}
