// How the page speaks of the gardener's work, and of the plots where it's done.
import ../rules/action { Action, Refusal }
import ../rules/clock { clock_text, day_of }
import ../rules/tree { Species }
import ../rules/village { Plot }
import ../rules/week { Deed }

table seed(species: Species) -> Str {
  :oak    => "an acorn"
  :poplar => "a poplar"
  :willow => "a willow"
  :apple  => "an apple pip"
}

pub fn describe_action(action: Action) -> Text {
  match action {
    :plant(species, spot) => "planted {seed(species)} at {spot.name()}"
    :prune(spot) => "pruned the tree at {spot.name()}"
    :fell(spot) => "felled the tree at {spot.name()}"
    :dig(spot) => "dug a ditch at {spot.name()}"
    :fill(spot) => "filled the ditch at {spot.name()}"
    :move_stone(from, to) => "moved a stone from {from.name()} to {to.name()}"
  }
}

pub fn when(deed: Deed) -> Text { "on {day_of(deed.at).title} at {clock_text(deed.at)}" }

pub table explain_refusal(refusal: Refusal) -> Str {
  :built_on       => "Something is built there."
  :occupied       => "A tree or a stone is in the way."
  :in_channel     => "That’s a water channel. Choose a plot of grass."
  :no_tree        => "No tree grows there in 1927."
  :already_pruned => "That tree is pruned already."
  :no_ditch       => "There’s no ditch there to fill."
  :brook_bed      => "The brook’s own bed can’t be filled. A stone will dam it."
  :no_stone       => "There’s no stone there to lift."
  :too_dark       => "It’s too dark to garden."
  :other_village  => "Another tab had already left that village, so nothing was done."
}

pub fn describe_plot(plot: Plot) -> Text {
  match plot.cover {
    :tree(tree) => if tree.is_pruned { "pruned {tree.species.name}" } else { tree.species.name }
    :stone => "stone"
    :dead_tree(_, _) => "dead tree"
    :log(_) => "fallen poplar"
    :bare => describe_ground(plot)
  }
}

fn describe_ground(plot: Plot) -> Text {
  match (plot.water, plot.ground) {
    (:running, _) => "running water"
    (:still, _) => "still water"
    (:dry, :meadow) => "grass"
    (:dry, :bed) => "dry bed"
    (:dry, :ditch) => "dry ditch"
    (:dry, :built(landmark)) => landmark.name
  }
}
