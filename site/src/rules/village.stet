// The village as it stands in one year.
import ./spot { Spot, plot_count }
import ./tree { Tree }

pub type Landmark = chapel | school | bakery | cottage | mill | bench

// A bed is the brook's own channel, and a ditch is one that somebody dug.
pub type Ground = meadow | bed | ditch | built(Landmark)
pub type Water = dry | still | running

// A log belongs to the plot where its tree stood, and lies over the next two downwind.
pub type Cover = bare | stone | tree(Tree) | dead_tree(height: Int, since: Int) | log(since: Int)

pub data Plot { ground: Ground = :meadow, water: Water = :dry, cover: Cover = :bare }

pub fn Plot.is_channel(self) -> Bool { @ground is :bed | :ditch }

pub fn Plot.is_open_meadow(self) -> Bool { @ground == :meadow and @cover == :bare }

// Whether two plots differ in nothing but their water.
pub spec fn Plot.has_land_of(self, other: Plot) -> Bool {
  @ground == other.ground and @cover == other.cover
}

// The year is counted from the gardener's own, so the present is year 100.
pub data Village { plots: List<Plot>, year: Int = 0 } where plots.size == plot_count

pub fn Village.plot(self, spot: Spot) -> edit Plot { @plots[spot.index()] }

pub fn Village.tree(self, spot: Spot) -> Tree? {
  if @plot(spot).cover is :tree(tree) { tree } else { none }
}

pub fn Village.is_damp(self, spot: Spot) -> Bool {
  claim result == any near: Spot { spot.touches(near) and @plot(near).water != :dry }

  spot.neighbors().any(near => @plot(near).water != :dry)
}

// Whether a living tree on `near` shades something of this height on `spot`.
pub spec fn Village.shades(self, near: Spot, spot: Spot, height: Int) -> Bool {
  spot.touches(near)
    and @plot(near).cover is :tree(tree)
    and tree.casts_shade()
    and tree.height() > height
}

// Returns where a tree stands that shades something of this height on this spot.
pub fn Village.shaded_from(self, spot: Spot, height: Int = 0) -> Spot? {
  claim if result is some(near) {
    @shades(near, spot, height)
  } else {
    every near: Spot { not @shades(near, spot, height) }
  }

  spot.neighbors().first_where(near => {
    @tree(near) is some(tree) and tree.casts_shade() and tree.height() > height
  })
}
