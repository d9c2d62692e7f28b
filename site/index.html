<!doctype html>
<html lang="en">
<head>
  <meta charset="utf-8">
  <meta name="viewport" content="width=device-width, initial-scale=1">
  <title>Warblers on the Cargo Deck</title>
  <meta name="description" content="A logic puzzle. Work out how many warblers rested where on a cargo ship, from its crew's overlapping tallies.">
  <link rel="icon" href="/favicon.svg">
  %SCRIPTS%
  %STYLES%
</head>
<body></body>
</html>
