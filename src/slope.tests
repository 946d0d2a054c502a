test "a course has six different sites, and nothing exposed" (seed: Int) {
  var rng = random.new(seed)
  slope = draw(edit rng)
  expect Set.of(slope.sites).size == stretch_count
  expect slope.tracks.all(tracks => tracks.all(track => track == Track {}))
}

test "the line with less grip is always shorter" {
  site = each(Site.all)
  expect site.length(:rim) > site.length(:face) > site.length(:chute)
}

test "each sled deepens the ruts, up to three" {
  var slope = Slope.new([Site.the_kiln; stretch_count])
  for ruts in [1, 2, 3, 3] {
    slope.cut(2, :face, :vent)
    expect slope.track(2, :face).ground == :vent
    expect slope.track(2, :face).ruts == ruts
  }

  expect slope.track(2, :rim) == Track {}
  expect slope.track(3, :face) == Track {}
}
