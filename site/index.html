<!doctype html>
<html lang="en">
<head>
  <meta charset="utf-8">
  <meta name="viewport" content="width=device-width, initial-scale=1">
  <title>The Seven League Map</title>
  <meta name="description" content="Sketch your town, and watch it stretch until distance means travel time.">
  %SCRIPTS%
  %STYLES%
</head>
<body></body>
</html>
