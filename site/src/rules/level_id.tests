test "the twelve keep the links that people have already sent" {
  slugs = [
    "after-the-storm", "one-twig-two-turns", "the-first-dam", "full-to-the-brim", "breaking-point",
    "a-light-touch", "stronger-together", "wait-for-it", "old-dam-new-dam", "the-long-way-round",
    "cloudburst", "home-by-lamplight",
  ]
  for index, slug in slugs { expect from_slug(slug) == LevelId.drawn(index) }
}
