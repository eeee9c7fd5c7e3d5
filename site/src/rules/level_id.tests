test "the twelve keep the links that people have already sent" {
  slugs = [
    "after-the-storm", "one-twig-two-turns", "the-first-dam", "full-to-the-brim", "breaking-point",
    "a-light-touch", "stronger-together", "wait-for-it", "old-dam-new-dam", "the-long-way-round",
    "cloudburst", "home-by-lamplight",
  ]
  for index, slug in slugs { expect from_slug(slug) == LevelId.drawn(index) }
}

test from_slug {
  "drizzle-1"    => LevelId.dealt(:drizzle, 1)
  "shower-17"    => LevelId.dealt(:shower, 17)
  "downpour-500" => LevelId.dealt(:downpour, 500)
  "shower-501"   => none
  "shower-0"     => none
  "shower-1.5"   => none
  "shower"       => none
}

test "each of the 1,512 gutters has a name and a link of its own" {
  expect Set.of(every_id().map(id => id.name())).size == 1512
  expect Set.of(every_id().map(id => id.slug())).size == 1512
}
