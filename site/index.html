<!doctype html>
<html lang="en">
<head>
  <meta charset="utf-8">
  <meta name="viewport" content="width=device-width, initial-scale=1">
  <title>Paper Boat, Leaf Dams</title>
  <meta name="description" content="Move one twig in a rainy gutter, and steer a paper boat home.">
  <link rel="icon" href="/boat.svg">
  %SCRIPTS%
  %STYLES%
</head>
<body></body>
</html>
